# Notes

## Open questions about the spec
- **Who says which tracks are stems?** The spec doesn't. The user does, with `--stem`, since the
  sound alone can't: if mix = dialogue + music, then dialogue = mix - music too.
- **May a mix draw on another mix?** "No track depends on itself through other tracks" suggests so.
  A mix may draw on any stem, and on the mixes that were named before it.
- **Which files?** The spec names no format. We take WAV, which is what film sound is delivered in.
- **Smaller than what?** We take a stretch's stored bytes with a stem, and without it while the other
  ramps stay the same. A tie drops the stem. A stem's delay is stored once for the whole mix, in a
  few bytes, and isn't charged to any stretch.
- **Does a float mix count as plain?** It adds about 25% of its size, even if it's an exact copy of
  a float stem, since only its top 24 bits are predicted. Doing better takes a new archive format.
- **Is one effect often placed more than eight times?** Only eight delays of a stem are kept, and
  each further use costs what it would by itself. More would slow packing down.
- **Will archives come from strangers?** We set no limit on channels or links, since the spec gives
  none. So a forged archive of 144 bytes makes `unpack` take 2 GB, and a longer one takes more.

## Rules that must always hold
1. Every track comes back sample for sample, even if a mix was limited or had noise added.
2. No track depends on itself through other tracks.
3. A stem is used for a stretch only when it makes that stretch smaller, counting its ramps.
4. A plain mix adds very little to the size.
5. Unpacking outruns playback.
6. A damaged archive is reported, and never unpacked as wrong sound.
7. No file that's already there is overwritten.

## Other rules
- A stem draws on no other track. But any channel may draw on the one before it in its own track,
  so a mono voice in a stereo stem is stored about once.
- A mix only draws on tracks with its own sample rate, and on at most eight delays of each.
- A second delay of a stem is only used if it saves 2% on some trial pieces of the mix, and an
  earlier mix only if it saves 8%.
- A track is stored under its file's name, without its folder, so two with the same name are refused.
  Permissions and times aren't kept.
- A file that isn't a WAV that we can read stops the pack, and so does one that changes during it.
- If more than 4 KB follow the samples that a header declares, and they aren't whole chunks, then
  the rest of the file is coded as sound. It still comes back byte for byte, wrong header and all.
- An archive that doesn't read back as it was written is reported as damaged, and isn't kept.
- An archive that has one name twice, or a track of over 2^56 bytes, counts as damaged.
- Unpacking creates its folder if need be, and writes nothing if any track's name is taken there.
- Unpacked tracks all appear at the end. If one is damaged, those before it appear, and are whole.
  If the disk fails, none may appear.
- A run that's killed may leave hidden drafts, which the next run to the same names removes.
