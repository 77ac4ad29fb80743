import io
import math { tau }
import system { FakeDisk }
import ./sounds { delayed, dull, muffled, rounded, wav_file }
import ./wav

with Fs, Disk, FileInfo, FileControl = FakeDisk.new()

const frames = 110_000

fn sound_of(name: Str, samples: List<i32>) -> Sound {
  io.save("./{name}", wav_file(3, [samples]))
  format = wav.Format { encoding: :pcm24, channels: 1, rate: 48_000 }
  layout = wav.Layout { format, start: 44, frames: samples.size }
  Sound { name: "track.wav", role: :stem, file: io.open("./{name}"), layout }
}

fn notes(pitches: [F64], size: Size = frames) -> List<i32> {
  List.filled_by(size, i => {
    rounded(pitches.sum(hertz => 500_000.0 * (tau * hertz * F64(i) / 48_000.0).sin()))
  })
}

fn is_tone(samples: List<i32>) -> Bool { Tone.of([sound_of("stem", samples)], 0) is not none }

test "a note and a chord are tones, even after a silence" {
  expect is_tone(notes([440.0])) and is_tone(notes([220.0, 277.18, 329.63]))
  expect is_tone(delayed(notes([440.0]), 50_000, frames))
}

// The search is slow, so it mustn't be spent on these.
test "a voice, a rumble, a tune, a loop and silence aren't tones" {
  voice = dull(1, frames, 400)
  expect not is_tone(voice) and not is_tone(muffled(1, frames, 40))
  expect not is_tone(notes([440.0], frames / 2) + notes([493.88], frames / 2))
  expect not is_tone(List.filled_by(5 * frames, i => voice[i % frames]))
  expect not is_tone(List.filled(frames, i32(0))) and not is_tone([])
}

// Mixes the stems at their delays, and returns the delays that are found.
fn delays_found(parts: [(List<i32>, Int)]) -> List<Int> {
  var mix = List.filled(frames, 0.0), tracks = List<Sound>(), tones = List<Tone>()
  for track, (stem, delay) in parts {
    for i, sample in delayed(stem, delay, frames) { mix[i] += 0.5012 * F64(sample) }
    tracks.push(sound_of("stem{track}", stem))
    tones.push(Tone.of(tracks, track) else panic("it's a tone"))
  }

  tracks.push(sound_of("mix", mix.map(rounded)))
  pieces = List.filled_by(frames / 8192, i => Span { start: 8192 * i, end: 8192 * (i + 1) })
  retuned(tones, tracks, parts.size, [], pieces).map(link => link.delay)
}

test "two tones that sound at once are both found" {
  expect delays_found([(notes([587.33]), -333), (notes([333.33]), 700)]) == [-333, 700]
}

test "a short tone that repeats exactly is put where it's heard" {
  expect delays_found([(notes([each(440.0, 1000.0)], 30_000), 41_234)]) == [41_234]
}
