// Makes up a short film's delivery to time stempack on: three stems, and four mixes of them.
// It shares no code with stempack, so it stands in for somebody else's mixing desk.

import cli
import io
import math { tau }
import random { Rng }

const rate = 48_000
const full_scale = 8_388_608.0

// Makes up a delivery of 49 bytes a frame, which is 1.4 GB for ten minutes.
data Options { folder: cli.File, seconds: Size = 600 }

Options is cli.Cli { folder as "FOLDER" }

fn between(edit rng: Rng, low: F64, high: F64) -> F64 { low + (high - low) * rng.float() }
fn frames_between(edit rng: Rng, low: Int, high: Int) -> Int { low + rng.below(high - low) }
fn gain_of(decibels: F64) -> F64 { 10.0.pow(decibels / 20.0) }

fn sample_of(value: F64) -> i32 {
  i32(value.round_half_even().to_int_clamped(-(1 << 23), (1 << 23) - 1))
}

// Noise through a resonance.
type Ringing { pull: F64, last: F64 = 0.0, before: F64 = 0.0 }

fn Ringing.new(pitch: F64) -> Ringing { Ringing { pull: 1.96 * (tau * pitch / F64(rate)).cos() } }

fn Ringing.next(edit self, edit rng: Rng) -> F64 {
  (@last, @before) = (@pull * @last - 0.9604 * @before + rng.float() - 0.5, @last)
  @last * full_scale
}

// Syllables of two formants, in sentences with silence between them.
fn dialogue(edit rng: Rng, frames: Size) -> List<i32> {
  var voice = List<i32>()
  while voice.size < frames {
    for _ in 0..4 + rng.below(16) {
      size = frames_between(edit rng, rate / 8, rate / 3)
      level = between(edit rng, 0.002, 0.012)
      var low = Ringing(between(edit rng, 300.0, 800.0))
      var high = Ringing(between(edit rng, 1000.0, 2600.0))
      for i in 0..size {
        swell = 0.5 - 0.5 * (tau * F64(i) / F64(size)).cos()
        voice.push(sample_of(level * swell * (low.next(edit rng) + high.next(edit rng))))
      }
    }

    voice.grow_by(frames_between(edit rng, rate / 3, 3 * rate), 0)
  }

  voice.truncate(frames)
  voice
}

// A new pair of notes every half second, over a soft pad on each side.
fn music(edit rng: Rng, frames: Size) -> List<List<i32>> {
  var sides: List<List<i32>> = [[], []], pads = [Ringing(200.0), Ringing(230.0)], pitch = 0.0
  for frame in 0..frames {
    time = F64(frame % (rate / 2)) / F64(rate)
    if time == 0.0 { pitch = 220.0 * (F64(rng.below(24)) / 12.0).exp2() }
    level = 0.1 * full_scale * (-8.0 * time).exp()
    (root, fifth) = (level * (tau * pitch * time).sin(), level * (1.5 * tau * pitch * time).sin())
    sides[0].push(sample_of(root + 0.4 * fifth + 0.0005 * pads[0].next(edit rng)))
    sides[1].push(sample_of(0.4 * root + fifth + 0.0005 * pads[1].next(edit rng)))
  }

  sides
}

// A crash every few seconds, and silence between them.
fn effects(edit rng: Rng, frames: Size) -> List<List<i32>> {
  var sides: List<List<i32>> = [[], []]
  while sides[0].size < frames {
    size = frames_between(edit rng, rate / 2, 3 * rate)
    pause = frames_between(edit rng, rate, 8 * rate)
    for edit side in sides {
      var crash = Ringing(between(edit rng, 1500.0, 4000.0))
      for i in 0..size {
        side.push(sample_of(0.06 * (-6.0 * F64(i) / F64(size)).exp() * crash.next(edit rng)))
      }

      side.grow_by(pause, 0)
    }
  }

  for edit side in sides { side.truncate(frames) }
  sides
}

// A gain for each frame, on straight lines between corners that are about `period` frames apart.
fn fader(edit rng: Rng, frames: Size, period: Int) -> List<F64> {
  var gains = List<F64>(), from = gain_of(-6.0)
  while gains.size < frames {
    size = frames_between(edit rng, period / 2, 3 * period / 2)
    to = gain_of(between(edit rng, -14.0, -1.0))
    for i in 0..size { gains.push(from + (to - from) * F64(i) / F64(size)) }
    from = to
  }

  gains.truncate(frames)
  gains
}

fn add(edit bus: [F64], stem: [i32], delay: Int, gains: [F64], pan: F64) {
  for i, edit sum in bus { sum += pan * gains[i] * F64(stem.get(i - delay) else 0) }
}

data Stems { dialogue: List<i32>, music: List<List<i32>>, effects: List<List<i32>> }

fn Stems.stereo(self, edit rng: Rng, delays: [Int; 3], period: Int) -> List<List<F64>> {
  frames = @dialogue.size
  faders = List.filled_by(3, _ => fader(edit rng, frames, period))
  var buses = List.filled(2, List.filled(frames, 0.0))
  for side, edit bus in buses {
    add(edit bus, @dialogue, delays[0], faders[0], gain_of(-3.0))
    add(edit bus, @music[side], delays[1], faders[1], 1.0)
    add(edit bus, @effects[side], delays[2], faders[2], 1.0)
  }

  buses
}

// Left, right, center, low frequency effects, and the two surrounds.
fn Stems.surround(self, edit rng: Rng) -> List<List<F64>> {
  frames = @dialogue.size
  faders = List.filled_by(3, _ => fader(edit rng, frames, 5 * rate))
  var buses = List.filled(6, List.filled(frames, 0.0))
  add(edit buses[2], @dialogue, 0, faders[0], 1.0)
  for side in 0..2 {
    add(edit buses[side], @music[side], 0, faders[1], 1.0)
    add(edit buses[side], @effects[side], 0, faders[2], gain_of(-2.0))
    add(edit buses[2], @effects[side], 0, faders[2], gain_of(-12.0))
    add(edit buses[3], @effects[side], 0, faders[2], gain_of(-10.0))
    add(edit buses[4 + side], @music[side], 0, faders[1], gain_of(-8.0))
    add(edit buses[4 + side], @effects[side], 0, faders[2], gain_of(-5.0))
  }

  buses
}

fn limited(take buses: List<List<F64>>) -> List<List<F64>> {
  var gain = 1.0
  for i in 0..buses[0].size {
    peak = 4.0 * max(max(buses[0][i].abs(), buses[1][i].abs()), 1.0)
    gain = min(gain + (1.0 - gain) / 2400.0, 0.89 * full_scale / peak)
    for edit bus in buses { bus[i] *= 4.0 * gain }
  }

  buses
}

fn dithered(edit rng: Rng, take buses: List<List<F64>>) -> List<List<F64>> {
  for edit bus in buses {
    for edit sum in bus {
      sum = (sum / 256.0 + rng.float() - rng.float()).clamp(-32768.0, 32767.0)
    }
  }

  buses
}

fn rounded(buses: [List<F64>]) -> List<List<i32>> { buses.map(bus => bus.map(sample_of)) }

fn save(folder: io.Folder, name: Str, width: Int, channels: [List<i32>]) {
  frame_bytes = width * channels.size
  size = frame_bytes * channels[0].size
  var file = concat(["RIFF", u32(36 + size).le_bytes(), "WAVEfmt ", u32(16).le_bytes()])
  for field in [1, channels.size] { file.put_le16(u16(field)) }
  for field in [rate, rate * frame_bytes] { file.put_le32(u32(field)) }
  for field in [frame_bytes, 8 * width] { file.put_le16(u16(field)) }
  file.extend(concat(["data", u32(size).le_bytes()]))
  for i in 0..channels[0].size {
    for channel in channels { file.extend(u32.wrap(channel[i]).le_bytes()[..width]) }
  }

  folder.save(name, file)
}

fn main() -> u8 {
  options = cli.read<Options>("short_film") catch e { return cli.report(e) }
  folder = io.Folder.open_or_create(options.folder.path())
  frames = options.seconds * rate
  var rng = random.new(1)
  stems = Stems {
    dialogue: dialogue(edit rng, frames),
    music: music(edit rng, frames),
    effects: effects(edit rng, frames),
  }

  save(folder, "dialogue.wav", 3, [stems.dialogue])
  save(folder, "music.wav", 3, stems.music)
  save(folder, "effects.wav", 3, stems.effects)
  save(folder, "stereo.wav", 3, rounded(stems.stereo(edit rng, [37, 960, -2400], rate)))
  save(folder, "surround.wav", 3, rounded(stems.surround(edit rng)))
  save(folder, "limited.wav", 3, rounded(limited(stems.stereo(edit rng, [0, 0, 0], 5 * rate))))
  buses = stems.stereo(edit rng, [0, 0, 0], 5 * rate)
  save(folder, "dithered.wav", 2, rounded(dithered(edit rng, buses)))
  0
}
