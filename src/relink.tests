import ./block { Source }
import ./sounds { ringing }

type Count = Int where 0 <= it <= 1100

// An input's number takes a second byte from 8 on, and a third from 1,024.
test "a block keeps its size and its sound, however many inputs are taken out" (
  before: Count,
  after: Count,
) {
  format = wav.Format { encoding: :pcm24, channels: 2, rate: 48_000 }
  (first, second) = (ringing(1, 200, 90_000.0), ringing(2, 200, 90_000.0))
  samples = [first, second]
  sound = sounds.wav_file(3, samples)[44..]
  sources = [
    Source { track: 0, role: :mix, channels: List.filled(before, List.filled(200, i32(0))) },
    Source { track: 1, role: :mix, channels: [first] },
    Source { track: 0, role: :mix, channels: List.filled(after, List.filled(200, i32(0))) },
    Source { track: 2, role: :mix, channels: [second] },
  ]
  stored = block.pack(format, sources, samples, sound)
  links = sources.map(source => Link { track: source.track, delay: 0 })
  origins = decoder.origins(sources.map(source => source.channels.size))

  out = renumbered(format, 200, numbers_without(0, links, origins), stored)
    else panic("it's unused")
  expect out.size == stored.size
  expect block.restores(format, [sources[1], sources[3]], out, sound)
  expect renumbered(format, 200, numbers_without(each(1, 2), links, origins), stored) is none
}
