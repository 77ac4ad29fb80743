# Notes

## Open questions about the spec
- **Who says which tracks are stems?** The spec doesn't. The user does, with `--stem`, since the
  sound alone can't: if mix = dialogue + music, then dialogue = mix - music too.
- **May a mix draw on another mix?** "No track depends on itself through other tracks" suggests so.
  A mix may draw on any stem, and on the mixes that were named before it.
- **Which files?** The spec names no format. We take WAV, which is what film sound is delivered in.

## Rules that must always hold
1. Every track comes back sample for sample, even if a mix was limited or had noise added.
2. No track depends on itself through other tracks.
3. A stem is used for a stretch only when it makes that stretch smaller, counting its ramps.
4. A plain mix adds very little to the size.
5. Unpacking outruns playback.
6. A damaged archive is reported, and never unpacked as wrong sound.
7. No file that's already there is overwritten.
