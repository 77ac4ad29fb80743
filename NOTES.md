# Notes

## Open questions about the spec
- **What should `drop` do if a later mix draws on the one to be dropped?** That mix can't be restored
  without it (rule 1), and it isn't to be packed again. So the drop is refused, and names the mixes
  that need it. The other choice is to pack just those again, which would make them larger and the
  drop slower.

## Rules that must always hold
1. Every track comes back sample for sample, even if a mix was limited or had noise added. So do a
   float's NaNs, infinities, negative zeros and subnormals.
2. No track depends on itself through other tracks.
3. A stem is used for a stretch only when it makes that stretch smaller, counting its ramps.
4. A plain mix adds very little to the size, whether it or its stems are floats.
5. Unpacking outruns playback, however many cuts there are. A half-hour stereo mix of 3,000 pieces
   unpacks in under 100 MB, and cuts don't let a tiny forged archive take more memory.
6. A damaged archive is reported, and never unpacked as wrong sound.
7. No file that's already there is overwritten.
8. An archive from an earlier version still opens, if it's within the limits on channels and links.
9. The list of cuts is true: wherever a mix draws on another track, a listed piece says so, with the
   right source frame.
10. A drop never changes the archive that it reads.
11. A drop's new archive appears whole or not at all, and a drop that's refused leaves nothing behind.

## Other rules
- The user says which tracks are stems, with `--stem`. Tracks are WAV files.
- A mix may draw on any stem, and on the mixes that were named before it.
- "Smaller" compares a stretch's stored bytes with a stem, and without it while the other ramps stay
  the same. A tie drops the stem. A stem's delay is stored once for the whole mix, and isn't charged
  to any stretch.
- A stem draws on no other track. But any channel may draw on the one before it in its own track,
  so a mono voice in a stereo stem is stored about once.
- A mix only draws on tracks with its own sample rate. It may use any number of delays of each, up to
  README.md's limit on how many come close together. Each further use costs what it would by itself.
- A mix may take pieces of stems or earlier mixes, in any order and with repeats, end to end or in
  straight crossfades. Pieces of 24,000 frames or more are found. A shorter one may be missed, but
  doesn't spoil its neighbors. Each cut is at its exact frame, where the sound settles that. But
  speed comes first in a mix that's noisy throughout, which is only tried for cuts at a few places.
- A delivery without cuts stays about as small as before cuts were found, and takes at most a quarter
  longer to pack. Ten minutes of three stems, with a 300-piece cut, pack within two minutes.
- For `cuts`, a mix draws on a track wherever a stored ramp plays it, even if the track is silent
  there, and even if the ramp is only for a float's bits below the 24th.
- `cuts` reports damage in any track's blocks, as `show` does, and not only in the mix's.
- A drop keeps the other tracks' names, roles, order and stored sizes, and takes about as long as
  copying the archive. It writes this version's format, whichever version it read.
- A mix only stops a drop if one of its stored ramps uses the dropped mix, even for a float's lowest
  bits. A link that no ramp uses is left out of the new archive.
- `drop` reports damage in any track's blocks, as `show` does, before it says that a mix is needed.
- Where `show` gives one line to over eight delays of a track, frames that use several count once.
- The number of tracks has no limit.
- A second delay of a stem is only used if it saves 2% on some trial pieces of the mix, and an
  earlier mix only if it saves 8%. A delay within 64 frames of another to the same track has to save
  25%, and one that correlation found is only moved if that saves 2%.
- If a tone repeats exactly, several delays may fit equally well, and `show` may name any of them.
- A brief rumble's delay may be missed, and stems needn't help where a mix is heavily clipped.
- A float's bits below the 24th have stretches and ramps of their own. `show` counts their bytes, but
  doesn't list those ramps.
- A track is stored under its file's name, without its folder, so two with the same name are refused.
  Permissions and times aren't kept.
- A file that isn't a WAV that we can read stops the pack, and so does one that changes during it.
- If more than 4 KB follow the samples that a header declares, and they aren't whole chunks, then
  the rest of the file is coded as sound. It still comes back byte for byte, wrong header and all.
- An archive that doesn't read back as it was written is reported as damaged, and isn't kept.
- Earlier versions can't read an archive that this one wrote, and say so.
- An archive that has one name twice, or a track of over 2^56 bytes, counts as damaged.
- Unpacking creates its folder if need be, and writes nothing if any track's name is taken there.
- Unpacked tracks all appear at the end. If one is damaged, those before it appear, and are whole.
  If the disk fails, none may appear.
- A run that's killed may leave hidden drafts, which the next run to the same names removes. So
  `drop` refuses such a draft as its archive, until it's renamed.
