// These tests run the real main on a simulated machine.

import crc
import math
import tasks
import server/scenarios {
  CommandResult, check_concurrent, main_host, read_file_bytes, run_command, write_file,
}
import ./archive { Track }
import ./block
import ./planes
import ./sounds {
  chunk, delayed, encoded_file, fader, format_chunk, held_by, hiss, muffled, riff, ringing, rounded,
  wav_file,
}
import ./wav

// Runs the scene on a machine that has two short tracks.
fn with_tool(scene: fn()) {
  scenarios.run(main, autostart: false, () => {
    write_file("a.wav", wav_file(2, [ringing(1, 100, 900.0)]))
    write_file("b.wav", wav_file(3, [ringing(2, 80, 90_000.0), ringing(3, 80, 90_000.0)]))
    scene()
  })
}

fn contents(path: Str) -> List<u8> { read_file_bytes(path) else panic("{path} is missing") }

fn expect_done(command: Str) { expect run_command(command) == CommandResult {} }

fn expect_refusal(command: Str, message: Str) {
  expect run_command(command) == CommandResult { exit_code: 1, stderr: "stempack: {message}\n" }
}

fn expect_round_trip(stems: [Str], mixes: [Str]) {
  expect_done("pack -o film {stems.map(stem => "-s {stem}").join(" ")} {mixes.join(" ")}")
  expect_done("unpack film out")
  for name in stems + mixes { expect contents("out/{name}") == contents(name) }
}

type FewChannels = Int where 1 <= it <= 3
data AnyWav { encoding: wav.Encoding, channels: FewChannels, samples: List<u8>, metadata: List<u8> }

fn AnyWav.file(self) -> List<u8> {
  riff([
    chunk("bext", @metadata),
    format_chunk(if @encoding.is_float { 3 } else { 1 }, @channels, @encoding.width),
    chunk("data", @samples),
    chunk("iXML", @metadata),
  ])
}

test "any WAV files come back byte for byte" (stem: AnyWav, mix: AnyWav) with scenarios {
  with_tool(() => {
    write_file("stem.wav", stem.file())
    write_file("mix.wav", mix.file())
    expect_round_trip(["stem.wav"], ["mix.wav"])
  })
}

const frames = 5000

// Writes three mono stems, and returns their samples.
fn write_stems() -> List<List<i32>> {
  stems = List.filled_by(3, seed => ringing(seed, frames, 400_000.0))
  for i, name in stem_names { write_file(name, wav_file(3, [stems[i]])) }
  stems
}

const stem_names: List<Str> = ["dialogue.wav", "music.wav", "effects.wav"]

// Writes a mono mix, and returns how many bytes it adds to an archive of the stems.
fn added_by_mix(mix_at: fn(Int) -> F64) -> Int {
  write_file("mix.wav", wav_file(3, [List.filled_by(frames, i => rounded(mix_at(i)))]))
  expect_round_trip(stem_names, ["mix.wav"])
  expect_done("pack -o stems -s dialogue.wav -s music.wav -s effects.wav")
  contents("film").size - contents("stems").size
}

test "a plain mix of delayed stems, one of them faint, adds very little" with scenarios {
  with_tool(() => {
    stems = write_stems()
    music = delayed(stems[1], 480, frames)
    effects = delayed(stems[2], -1234, frames)
    added = added_by_mix(i => {
      0.8913 * F64(stems[0][i])
        + fader([(1000, 0.7), (3000, 0.2)], i) * F64(music[i])
        + 0.00089 * F64(effects[i])
    })

    // The mix has 15,000 bytes of samples.
    expect added < 300
  })
}

test "a plain mix adds very little, even if its header was never given the size of its samples"
    with scenarios {
  with_tool(() => {
    dialogue = write_stems()[0]
    var unfinished = wav_file(3, [dialogue.map(sample => rounded(0.8913 * F64(sample)))])
    unfinished.store_le32(40, 0)
    write_file("mix.wav", unfinished)
    expect_round_trip(["dialogue.wav"], ["mix.wav"])
    expect_done("pack -o stems -s dialogue.wav")
    expect contents("film").size - contents("stems").size < 200
  })
}

test "a mix that was made from a noisy mix draws on it, and that one on the stems" with scenarios {
  with_tool(() => {
    dialogue = write_stems()[0]
    noise = hiss(5, frames, 50_000)
    noisy = List.filled_by(frames, i => dialogue[i] + noise[i])
    write_file("noisy.wav", wav_file(3, [noisy]))
    write_file("quiet.wav", wav_file(3, [
      delayed(noisy, 60, frames + 60).map(sample => rounded(0.3162 * F64(sample))),
    ]))
    expect_round_trip(["dialogue.wav"], ["noisy.wav", "quiet.wav"])
    lines = run_command("show film").stdout.lines().map(line => Text(line))
    expect lines.size == 5 and lines[2].starts_with("  dialogue.wav, in step")
    expect lines[4].starts_with("  noisy.wav, 60 frames")
  })
}

test "a stem that's used at two delays is found at both" with scenarios {
  with_tool(() => {
    dialogue = write_stems()[0]
    echo = delayed(dialogue, each(900, 20), frames)
    expect added_by_mix(i => 0.8913 * F64(dialogue[i]) + 0.3162 * F64(echo[i])) < 200
  })
}

const bed_frames = 60_000

// Mixes a stem under some dialogue, and expects its delay to be found and the mix to add under 1%.
fn expect_bed_found(bed: List<i32>, delay: Int) {
  dialogue = ringing(1, bed_frames, 400_000.0)
  heard = delayed(bed, delay, bed_frames)
  write_file("dialogue.wav", wav_file(3, [dialogue]))
  write_file("bed.wav", wav_file(3, [bed]))
  write_file("mix.wav", wav_file(3, [
    List.filled_by(bed_frames, i => rounded(0.8913 * F64(dialogue[i]) + 0.5623 * F64(heard[i]))),
  ]))
  expect_done("pack -o film -s dialogue.wav -s bed.wav mix.wav")

  packed = contents("film")
  mix = archive.read_catalog(packed.size, (at, size) => copy packed[at..at + size]).tracks[2]
  expect mix.links.has(archive.Link { track: 1, delay })
  expect mix.stored_size() < 3 * bed_frames / 100
}

// Packs mix.wav, which has to come back, and returns its entry in the catalog.
fn packed_mix(stems: [Str]) -> archive.Track {
  expect_round_trip(stems, ["mix.wav"])
  packed = contents("film")
  archive.read_catalog(packed.size, (at, size) => copy packed[at..at + size]).tracks[stems.size]
}

type Decibels = Int where -30 <= it <= 12
type Deep = wav.Encoding where it is not :pcm8

// A stem's delay, and one straight move of its fader.
data Part { delay: i8, from: Decibels, to: Decibels, start: u16, length: u16 }

const part_frames = 24_000

fn Part.play(self, stem: [F64], frame: Int) -> F64 {
  start = Int(@start) % part_frames
  points = [(start, @from), (start + 1 + @length, @to)].map(
    ((at, decibels)) => (at, 10.0.pow(F64(decibels) / 20.0))
  )
  fader(points, frame) * (stem.get(frame - 9 * Int(@delay)) else 0.0)
}

test "a plain mix adds very little, whatever its encoding, its stems' and its faders' moves" (
  encodings: [Deep; 3],
  parts: [Part; 2],
) with scenarios {
  stems = List.filled_by(2, i => {
    ringing(i, part_frames, 100_000_000.0).map(sample => held_by(encodings[i], F64(sample) / 937.1))
  })

  mix = List.filled_by(part_frames, i => parts[0].play(stems[0], i) + parts[1].play(stems[1], i))
  with_tool(() => {
    write_file("dialogue.wav", encoded_file(encodings[0], stems[0]))
    write_file("music.wav", encoded_file(encodings[1], stems[1]))
    write_file("mix.wav", encoded_file(encodings[2], mix))
    expect packed_mix(["dialogue.wav", "music.wav"]).stored_size() < contents("mix.wav").size / 50
  })
}

// Its pauses are zeros of both signs, and it dies away through the subnormals before each.
fn gated_floats() -> List<F64> {
  sound = ringing(1, part_frames, 400_000.0)
  List.filled_by(part_frames, i => {
    held_by(:float32, F64(sound[i]) * 0.9371 * (-F64(max(i % 12_000 - 4000, 0)) / 20.0).exp2())
  })
}

test "a float mix of a stem that fades to nothing adds very little, whatever the signs of its zeros"
    with scenarios {
  stem = gated_floats()
  (cleared, gain) = (each(0.0, -0.0), each(1.0, -1.0, 0.7079, 0.3162))
  with_tool(() => {
    write_file("stem.wav", encoded_file(:float32, stem))
    write_file("mix.wav", encoded_file(:float32, stem.map(value => cleared + gain * value)))
    expect packed_mix(["stem.wav"]).stored_size() < contents("mix.wav").size / 100
  })
}

test "a float mix of stems at full level, whose sums often tie, adds very little" with scenarios {
  encodings = [each(wav.Encoding.pcm24, :pcm32, :float32), each(wav.Encoding.pcm32, :float32)]
  stems = List.filled_by(2, i => {
    ringing(i, part_frames, 100_000_000.0).map(sample => held_by(encodings[i], F64(sample) / 937.1))
  })

  late = each(0, 18)
  mix = List.filled_by(part_frames, i => (stems[0].get(i - late) else 0.0) + stems[1][i])
  with_tool(() => {
    write_file("dialogue.wav", encoded_file(encodings[0], stems[0]))
    write_file("music.wav", encoded_file(encodings[1], stems[1]))
    write_file("mix.wav", encoded_file(:float32, mix))
    expect packed_mix(["dialogue.wav", "music.wav"]).stored_size() < 200
  })
}

// Where the stems cancel, the slightest error in a gain misses by the whole range of the floats.
test "a float mix of 16-bit stems at one level adds very little" with scenarios {
  stems = List.filled_by(2, i => ringing(i, part_frames, 400.0).map(sample => 256.0 * F64(sample)))
  gain = 10.0.pow(0.05)
  mix = List.filled_by(part_frames, i => gain * stems[0][i] + gain * stems[1][i])
  with_tool(() => {
    write_file("dialogue.wav", encoded_file(:pcm16, stems[0]))
    write_file("music.wav", encoded_file(:pcm16, stems[1]))
    write_file("mix.wav", encoded_file(:float32, mix))
    expect packed_mix(["dialogue.wav", "music.wav"]).stored_size() < contents("mix.wav").size / 80
  })
}

test "a float mix that mutes its stem adds very little, though its zeros have the stem's signs"
    with scenarios {
  stem = ringing(1, part_frames, 400_000.0).map(sample => F64(sample))
  mix = List.filled_by(part_frames, i => fader([(5000, 0.7079), (9000, 0.0)], i) * stem[i])
  with_tool(() => {
    write_file("stem.wav", encoded_file(:pcm24, stem))
    write_file("mix.wav", encoded_file(:float32, mix))
    expect packed_mix(["stem.wav"]).stored_size() < contents("mix.wav").size / 100
  })
}

test "odd floats in a stem come back, and don't spoil the mix around them" with scenarios {
  odd: u32 = each(0x7f80_0001, 0xffc0_0000, 0x7f80_0000, 0xff80_0000, 0x8000_0000, 1, 0x7f7f_ffff)
  stem = ringing(1, part_frames, 400_000.0).map(sample => held_by(:float32, 0.9371 * F64(sample)))
  with_tool(() => {
    for (name, gain) in [("stem.wav", 1.0), ("mix.wav", 0.7079)] {
      var file = encoded_file(:float32, stem.map(value => gain * value))
      file.store_le32(44 + 4 * 7001, odd)
      write_file(name, file)
    }

    expect packed_mix(["stem.wav"]).stored_size() < contents("mix.wav").size / 50
  })
}

test "a very short copy of a float stem comes back, with its subnormals and its largest"
    with scenarios {
  var samples = List<u8>()
  for i in 0..12 {
    samples.extend([u8(5 * i), u8(11 * i), u8(37 * i % 128), 0x3e])
  }

  for bits in [u32(0), 1, 0x007f_7f7f, 0x7f7f_7f7f] { samples.put_le32(bits) }
  file = riff([format_chunk(3, 1, 4), chunk("data", samples)])
  with_tool(() => {
    write_file("stem.wav", file)
    write_file("copy.wav", file)
    expect_round_trip(["stem.wav"], ["copy.wav"])
  })
}

test "a 24-bit mix of a float stem adds very little, even if its desk rounded the stem first"
    with scenarios {
  stem = ringing(1, frames, 400_000.0).map(sample => held_by(:float32, 0.9371 * F64(sample)))
  heard = each(wav.Encoding.float32, :pcm24)
  with_tool(() => {
    write_file("stem.wav", encoded_file(:float32, stem))
    write_file("mix.wav", encoded_file(:pcm24, stem.map(value => 0.7079 * held_by(heard, value))))
    expect packed_mix(["stem.wav"]).stored_size() < 100
  })
}

test "a plain mix with a rumble in it adds very little" with scenarios {
  with_tool(() => expect_bed_found(muffled(1, bed_frames, 120), each(0, 777)))
}

test "a rumble's delay that has come within a frame is moved the rest of the way" with scenarios {
  with_tool(() => expect_bed_found(muffled(21, bed_frames, 80), 7308))
}

// From 80 Hz, in thirds of an octave, up to 20 kHz.
type Band = Int where 0 <= it <= 24

test "a stem's delay is found to the frame, however little treble it has" (
  band: Band,
  delay: i16,
  seed: u8,
) with scenarios {
  cutoff = rounded(80.0 * (F64(band) / 3.0).exp2())
  with_tool(() => expect_bed_found(muffled(2 + Int(seed), bed_frames, cutoff), delay / 4))
}

// From 40 Hz to 5 kHz, in semitones. A whole number of hertz may repeat exactly, so that many
// delays fit.
type Pitch = Int where 0 <= it <= 84
data Tone { pitch: Pitch, is_whole: Bool, has_fifth: Bool, is_short: Bool }

fn Tone.samples(self) -> List<i32> {
  exact = 40.0 * (F64(@pitch) / 12.0).exp2()
  turn = math.tau * (if @is_whole { 10.0 * (exact / 10.0).round() } else { exact }) / 48_000.0
  List.filled_by(if @is_short { bed_frames / 2 } else { bed_frames }, i => {
    fifth = if @has_fifth { (1.4983 * turn * F64(i)).sin() } else { 0.0 }
    rounded(838_860.8 * ((turn * F64(i)).sin() + fifth))
  })
}

test "a plain mix with a steady tone in it adds very little, whatever its pitch and delay" (
  tone: Tone,
  delay: i16,
  part: Part,
) with scenarios {
  dialogue = sounds.dull(1, bed_frames, 400)
  stem = tone.samples()
  heard = delayed(stem, delay / 4, bed_frames).map(sample => F64(sample))
  mix = List.filled_by(bed_frames, i => rounded(0.7 * F64(dialogue[i]) + 0.3 * part.play(heard, i)))
  with_tool(() => {
    write_file("dialogue.wav", wav_file(3, [dialogue]))
    write_file("tone.wav", wav_file(3, [stem]))
    write_file("mix.wav", wav_file(3, [mix]))
    expect packed_mix(["dialogue.wav", "tone.wav"]).stored_size() < 3 * bed_frames / 100
  })
}

// A shelf's corner is from about 40 Hz to 2.5 kHz, and it turns the bass down or up.
type Corner = Int where 0 <= it <= 6
type Tenths = Int where -10 <= it <= 10

test "a mix that was equalized has its stems' real delays, and no others" (
  corner: Corner,
  bass: Tenths,
  delay: i8,
) with scenarios {
  stems = [sounds.dull(1, part_frames, 400), sounds.dull(2, part_frames, 200)]
  music = delayed(stems[1], 9 * Int(delay), part_frames)
  var low = 0.0, mix = List<i32>()
  for i, voice in stems[0] {
    sum = 0.8913 * F64(voice) + 0.5012 * F64(music[i])
    low += 0.005 * F64(1 << corner) * (sum - low)
    mix.push(rounded(sum + 0.1 * F64(bass) * low))
  }

  with_tool(() => {
    write_file("dialogue.wav", wav_file(3, [stems[0]]))
    write_file("music.wav", wav_file(3, [stems[1]]))
    write_file("mix.wav", wav_file(3, [mix]))
    expect packed_mix(["dialogue.wav", "music.wav"]).links.map(link => (link.track, link.delay))
      == [(0, 0), (1, 9 * Int(delay))]
  })
}

test "a noisy mix adds little more than its noise" with scenarios {
  with_tool(() => {
    stems = write_stems()
    music = delayed(stems[1], 77, frames)
    noise = hiss(5, frames, 127)
    expect added_by_mix(i => F64(stems[0][i]) + 0.5012 * F64(music[i]) + F64(noise[i]))
      < frames * 11 / 10
  })
}

test "show says how a mix was made" with scenarios {
  with_tool(() => {
    stems = write_stems()
    music = delayed(stems[1], -480, frames)
    _ = added_by_mix(
      i => F64(stems[0][i]) + if i < 2400 { (1.0 - F64(i) / 4800.0) * F64(music[i]) } else { 0.0 }
    )
    lines = run_command("show film --ramps").stdout.lines().map(line => Text(line))
    expect lines[0].starts_with("dialogue.wav: stem, 15,044 bytes stored in ")
    expect lines[3].starts_with("mix.wav: mix, 15,044 bytes stored in ")
    expect lines[4..] == [
      "  dialogue.wav, in step, in 100.00% of it",
      "  music.wav, 480 frames (0.0100 s) early, in 48.00% of it",
      "    channel 1, 0.0000 to 0.0500 s: dialogue.wav channel 1 at delay 0, gain 1.0000",
      "    channel 1, 0.0000 to 0.0500 s: music.wav channel 1 at delay -480, gain 1.0000 to 0.5000",
      "    channel 1, 0.0500 to 0.1042 s: dialogue.wav channel 1 at delay 0, gain 1.0000",
    ]
    expect run_command("show film").stdout.lines().size == 6
  })
}

test "show gives a fader's gain, whatever the bit depths" with scenarios {
  with_tool(() => {
    dialogue = write_stems()[0]
    write_file("mix.wav", wav_file(2, [
      dialogue.map(sample => 4 * rounded(0.7 * F64(sample) / 1024.0)),
    ]))
    expect_round_trip(["dialogue.wav"], ["mix.wav"])
    expect run_command("show film --ramps").stdout.ends_with("at delay 0, gain 0.7000\n")
  })
}

fn expect_cuts(mix: Str, lines: [Str]) {
  expect run_command("cuts film {mix}")
    == CommandResult { stdout: lines.map(line => "{line}\n").join("") }
}

test "cuts lists each piece, over its pauses and within its source's ends" with scenarios {
  with_tool(() => {
    stems = write_stems()
    (music, effects) = (delayed(stems[1], 480, frames), delayed(stems[2], -1234, frames))
    _ = added_by_mix(i => {
      (if 1000 <= i < 3000 { 0.0 } else { F64(stems[0][i]) }) + F64(music[i]) + F64(effects[i])
    })

    expect_cuts("mix.wav", [
      "0 to 5000: dialogue.wav from 0",
      "0 to 3766: effects.wav from 1234",
      "480 to 5000: music.wav from 0",
    ])
  })
}

test "cuts lists a stem that only a float's lowest bits draw on" with scenarios {
  stem = ringing(1, frames, 400_000.0).map(sample => F64(sample))
  mix = List.filled_by(frames, i => stem[i] * if i < 2000 { 1.0 } else { 1e-8 })
  with_tool(() => {
    write_file("stem.wav", encoded_file(:pcm24, stem))
    write_file("mix.wav", encoded_file(:float32, mix))
    expect_round_trip(["stem.wav"], ["mix.wav"])
    expect run_command("show film").stdout.ends_with("in 40.00% of it\n")
    expect_cuts("mix.wav", ["0 to 5000: stem.wav from 0"])
  })
}

test "cuts prints nothing for a mix that stands alone, and refuses what isn't a mix"
    with scenarios {
  with_tool(() => {
    expect_done("pack -o film -s a.wav b.wav")
    expect_cuts("b.wav", [])
    expect_refusal("cuts film a.wav", "film has no mix named a.wav")
    expect_refusal("cuts film tv.wav", "film has no mix named tv.wav")
    expect_refusal("cuts a.wav b.wav", "a.wav isn't an archive that this version can read")
    usage = run_command("cuts film")
    expect usage.exit_code == 2 and usage.stdout == ""
  })
}

test "cuts makes a name safe to print, and prints no list if any track is damaged" with scenarios {
  with_tool(() => {
    _ = write_stems()
    write_file("copy.wav", contents("music.wav"))
    expect_done("pack -o film -s music.wav copy.wav b.wav")
    forge((edit _blocks, edit catalog) => { catalog.tracks[0].name = "a\n.wav" })
    expect_cuts("copy.wav", ["0 to 5000: a\u{fffd}.wav from 0"])

    var damaged = contents("film")
    catalog = archive.read_catalog(damaged.size, (at, size) => copy damaged[at..at + size])
    damaged[catalog.places(each(0..3))[0].offset] ^= 1
    write_file("film", damaged)
    message = run_command("show film").stderr
    expect message.starts_with("stempack: the archive is damaged in ")
    expect run_command("cuts film copy.wav") == CommandResult { exit_code: 1, stderr: message }
  })
}

// A piece's first frame in its source, and its length.
type Edit = List<(Int, Int)>

// The pieces, one after another. Each overlaps the one before in a crossfade of `fade` frames.
fn recut(source: [i32], edit_list: Edit, fade: Int = 0) -> List<F64> {
  var mix = List<F64>()
  for (from, size) in edit_list {
    overlap = min(fade, mix.size)
    start = mix.size - overlap
    for i, sample in source[from..from + size] {
      if i < overlap {
        share = F64(i) / F64(fade)
        mix[start + i] = (1.0 - share) * mix[start + i] + share * F64(sample)
      } else {
        mix.push(F64(sample))
      }
    }
  }

  mix
}

// Hiss of 8 bits, which is all on one side of 0.
fn offset_hiss(seed: Int, size: Size) -> List<i32> {
  hiss(seed, size, 13).map(sample => sample - 32)
}

fn narrow_file(samples: [i32]) -> List<u8> { wav_file(1, [samples.map(sample => sample + 128)]) }

test "a trailer's pieces are all found, in any order and with repeats, and listed to the frame"
    with scenarios {
  set_time_limit(120s)
  (dialogue, music) = (offset_hiss(5, 73_728), offset_hiss(2, 30_000))
  edit_list: Edit = [
    (0, 24_000),
    (41_234, 24_500),
    (48_500, 24_100),
    (7777, 30_011),
    (45_000, 24_000),
    (333, 27_001),
    (333, 24_000),
    (40_001, 31_000),
    (15_000, 26_000),
    (2500, 27_532),
  ]

  // The sound settles every cut, since the two pieces differ on both sides of it.
  for i in 1..edit_list.size {
    (end, start) = (edit_list[i - 1].0 + edit_list[i - 1].1, edit_list[i].0)
    expect dialogue[end - 1] != dialogue[start - 1] and dialogue[end] != dialogue[start]
  }

  voice = recut(dialogue, edit_list)
  trailer = List.filled_by(voice.size, i => rounded(voice[i]) + (music.get(i - 115_000) else 0))
  with_tool(() => {
    write_file("dialogue.wav", narrow_file(dialogue))
    write_file("music.wav", narrow_file(music))
    write_file("trailer.wav", narrow_file(trailer))
    expect_round_trip(["dialogue.wav", "music.wav"], ["trailer.wav", "a.wav"])
    expect_cuts("a.wav", [])
    expect_cuts("trailer.wav", [
      "0 to 24000: dialogue.wav from 0",
      "24000 to 48500: dialogue.wav from 41234",
      "48500 to 72600: dialogue.wav from 48500",
      "72600 to 102611: dialogue.wav from 7777",
      "102611 to 126611: dialogue.wav from 45000",
      "115000 to 145000: music.wav from 0",
      "126611 to 153612: dialogue.wav from 333",
      "153612 to 177612: dialogue.wav from 333",
      "177612 to 208612: dialogue.wav from 40001",
      "208612 to 234612: dialogue.wav from 15000",
      "234612 to 262144: dialogue.wav from 2500",
    ])
    expect run_command("show film").stdout
      .contains("\n  dialogue.wav, at 9 delays, in 100.00% of it\n")
  })
}

test "a cut of a dithered mix draws on that mix, though only its stem can be heard in it"
    with scenarios {
  set_time_limit(120s)
  (dialogue, dither) = (ringing(1, 80_000, 400_000.0), hiss(2, 80_000, 1))
  master = List.filled_by(80_000, i => rounded(0.8913 * F64(dialogue[i])) + dither[i])
  with_tool(() => {
    write_file("dialogue.wav", wav_file(3, [dialogue]))
    write_file("master.wav", wav_file(3, [master]))
    write_file("mix.wav", encoded_file(:pcm24, recut(master, [
      (50_001, 25_000),
      (7, 24_000),
      (30_000, 24_000),
    ])))
    expect_done("pack -o film -s dialogue.wav master.wav mix.wav")
    expect_cuts("mix.wav", [
      "0 to 25000: master.wav from 50001",
      "25000 to 49000: master.wav from 7",
      "49000 to 73000: master.wav from 30000",
    ])
  })
}

// The first version packed this, from tracks of several kinds. A block's checksum is that of the
// original WAV file's bytes, so only the right sound unpacks.
const first_version: [u8] = embed "samples/first_version.stems"

test "an archive from the first version still opens" with scenarios {
  with_tool(() => {
    write_file("film", first_version)
    expect_done("unpack film out")
    expect first_version_files.all(
      ((name, checksum)) => crc.crc32(0, contents("out/{name}")) == checksum
    )
    expect_cuts("plain.wav", ["0 to 4400: voice.wav from 0", "70 to 4400: music.wav from 0"])
  })
}

const first_version_files: List<(Str, u32)> = [
  ("voice.wav", 0xb7b964ae),
  ("music.wav", 0x47259bda),
  ("plain.wav", 0x97a54d93),
  ("limited.wav", 0x7c9d2948),
  ("dithered.wav", 0x8f1fd0b4),
]

// Here a float mix draws on two float stems, and a 24-bit mix draws on that.
const first_version_floats: [u8] = embed "samples/first_version_floats.stems"

test "an archive of floats from the first version still opens" with scenarios {
  with_tool(() => {
    write_file("film", first_version_floats)
    expect_done("unpack film out")
    expect ["voice", "music", "float", "pcm"].map(name => crc.crc32(0, contents("out/{name}.wav")))
      == [0x40937129, 0xd17cb92d, 0xc65e2833, 0x4d14de89]
  })
}

// Here a float mix swaps the two parts of its stem, and both of its ramps run through all of it.
const second_version: [u8] = embed "samples/second_version.stems"

test "an archive from the second version still opens, and its cuts are listed" with scenarios {
  with_tool(() => {
    write_file("film", second_version)
    expect_done("unpack film out")
    expect ["voice", "swapped"].map(name => crc.crc32(0, contents("out/{name}.wav")))
      == [0xd3a5ac72, 0xc984528e]
    expect_cuts("swapped.wav", ["0 to 900: voice.wav from 600", "900 to 1500: voice.wav from 0"])
  })
}

test "what can't be packed is refused, and leaves no archive" with scenarios {
  with_tool(() => {
    write_file("notes.txt", "not sound at all")
    write_file("old/a.wav", contents("a.wav"))
    expect_refusal("pack -o film -s x.wav", "x.wav: no such file or folder")
    expect_refusal("pack -o film notes.txt", "can't pack notes.txt: it isn't a WAV file")
    expect_refusal("pack -o film -s a.wav old/a.wav", "two tracks are named a.wav")
    expect_refusal("pack -o film old/", "old/ doesn't name a file")
    expect run_command("pack -o film").exit_code == 2
    expect read_file_bytes("film") is none
  })
}

test "no file is overwritten" with scenarios {
  with_tool(() => {
    original = contents("a.wav")
    expect_refusal("pack -o a.wav b.wav", "a.wav: it already exists")
    expect contents("a.wav") == original

    expect_done("pack -o film -s a.wav b.wav")
    write_file("out/b.wav", "newer work")
    expect_refusal("unpack film out", "out/b.wav: it already exists")
    expect contents("out/b.wav") == "newer work".bytes and read_file_bytes("out/a.wav") is none
  })
}

test "a damaged archive is reported, and gives no wrong sound" (at: u16, bit: u8) with scenarios {
  with_tool(() => {
    expect_done("pack -o film -s a.wav b.wav")
    var damaged = contents("film")
    damaged[Int(at) % damaged.size] ^= u8(1) << (bit % 8)
    write_file("film", damaged)
    expect run_command("unpack film out").exit_code == 1
    expect read_file_bytes("out/b.wav") is none
    if read_file_bytes("out/a.wav") is some(restored) { expect restored == contents("a.wav") }
  })
}

test "an archive whose version was changed to an earlier one is damaged" with scenarios {
  with_tool(() => {
    expect_done("pack -o film -s a.wav b.wav")
    var damaged = contents("film")
    damaged[archive.signature.size - 1] = each('1', '2')
    write_file("film", damaged)
    expect_refusal("unpack film out", "film is damaged or incomplete")
  })
}

test "each kind of damage has its message" with scenarios {
  with_tool(() => {
    expect_done("pack -o film -s a.wav b.wav")
    whole = contents("film")
    write_file("cut", whole[..200])
    write_file("scratched", concat([whole[..20], "xxxx", whole[24..]]))
    expect_refusal("unpack a.wav out", "a.wav isn't an archive that this version can read")
    expect_refusal("unpack cut out", "cut is damaged or incomplete")
    expect_refusal("unpack scratched out", "the archive is damaged in a.wav")
    expect_refusal("show scratched", "the archive is damaged in a.wav")
  })
}

test "of two packs to the same name, one is refused" with scenarios {
  with_tool(() => {
    results = simulate(only: [], () => {
      tasks.map(["a.wav", "b.wav"], name => run_command("pack -o film {name}"))
    })

    expect results.count(result => result.exit_code == 0) == 1
    expect_done("unpack film out")
    expect (read_file_bytes("out/a.wav") is not none) == (results[0].exit_code == 0)
  })
}

test "two unpacks into one folder take turns" with scenarios {
  with_tool(() => {
    write_file("other/a.wav", contents("b.wav"))
    expect_done("pack -o film -s a.wav b.wav")
    expect_done("pack -o other/film other/a.wav")
    check_concurrent("unpack film out", "unpack other/film out")
  })
}

test "whatever fails while packing, no part of an archive is left" with scenarios {
  with_tool(() => {
    expect_done("pack -o whole -s a.wav b.wav")
    result = simulate(() => run_command("pack -o film -s a.wav b.wav"))
    if read_file_bytes("film") is some(saved) {
      expect saved == contents("whole")
    } else {
      expect result.exit_code != 0
    }
  })
}

test "whatever fails while unpacking, each track is whole or absent" with scenarios {
  with_tool(() => {
    expect_done("pack -o film -s a.wav b.wav")
    result = simulate(() => run_command("unpack film out"))
    for name in ["a.wav", "b.wav"] {
      if read_file_bytes("out/{name}") is some(restored) {
        expect restored == contents(name)
      } else {
        expect result.exit_code != 0
      }
    }
  })
}

test "however the cores take turns, a mix is restored after the stem that it draws on"
    with scenarios {
  with_tool(() => {
    voice = ringing(1, 600, 900.0)
    write_file("voice.wav", wav_file(2, [voice]))
    write_file("late.wav", wav_file(2, [delayed(voice, 20, 600)]))
    expect_done("pack -o film -s voice.wav -s a.wav late.wav")
    expect run_command("show film").stdout.contains("voice.wav, 20 frames")
    expect simulate(only: [], () => run_command("unpack film out")) == CommandResult {}
    for name in ["voice.wav", "a.wav", "late.wav"] {
      expect contents("out/{name}") == contents(name)
    }
  })
}

// Changes the archive's blocks and catalog, and mends the checksums of what's stored, so that the
// change gets as far as the decoder.
fn forge(change: fn(edit [u8], edit archive.Catalog)) {
  whole = contents("film")
  var catalog = archive.read_catalog(whole.size, (at, size) => copy whole[at..at + size])
  var front = copy whole[..whole.size - catalog.ending().size]
  change(edit front[archive.signature.size..], edit catalog)
  for track in 0..catalog.tracks.size {
    for i, place in catalog.places(track) {
      catalog.tracks[track].blocks[i].stored_crc =
        crc.crc32(0, front[place.offset..place.offset + place.block.size])
    }
  }

  write_file("film", front + catalog.ending())
}

test "a block whose sound has the wrong checksum is never unpacked" with scenarios {
  with_tool(() => {
    expect_done("pack -o film -s a.wav b.wav")
    forge((edit _blocks, edit catalog) => { catalog.tracks[1].blocks[0].sound_crc ^= 1 })
    expect_refusal("unpack film out", "the archive is damaged in b.wav")
    expect contents("out/a.wav") == contents("a.wav") and read_file_bytes("out/b.wav") is none
  })
}

test "damage that gets as far as the decoder gives no wrong sound" (offset: i8, byte: u8, delay: i8)
    with scenarios {
  with_tool(() => {
    voice = ringing(1, 600, 900.0)
    noise = hiss(2, 600, 1)
    write_file("a.wav", wav_file(2, [voice]))
    write_file("b.wav", wav_file(2, [List.filled_by(600, i => voice[i] + noise[i])]))
    expect_done("pack -o film -s a.wav b.wav")
    forge((edit blocks, edit catalog) => {
      mix_start = catalog.tracks[0].stored_size()
      blocks[(mix_start + Int(offset)) % blocks.size] = byte
      catalog.tracks[1].links[0].delay = Int(delay) / 100 * (1 << 56)
    })

    result = run_command("unpack film out")
    missing = ["a.wav", "b.wav"].first_where(name => read_file_bytes("out/{name}") is none)
    expect result
      == if missing is some(name) {
        CommandResult { exit_code: 1, stderr: "stempack: the archive is damaged in {name}\n" }
      } else {
        CommandResult {}
      }

    for name in ["a.wav", "b.wav"] {
      if read_file_bytes("out/{name}") is some(restored) { expect restored == contents(name) }
    }
  })
}

// The stem plays its first 2,000 frames twice. So the mix can have a link that's cut, without any
// change to its blocks.
test "a link that's cut is heard, shown and listed at each of its delays" with scenarios {
  with_tool(() => {
    phrase = ringing(1, 2000, 400_000.0)
    stem = phrase + phrase + ringing(2, 2000, 400_000.0)
    write_file("stem.wav", wav_file(3, [stem]))
    write_file("mix.wav", wav_file(3, [
      List.filled_by(6000, i => rounded((1.0 - F64(i) / 10_000.0) * F64(stem[i]))),
    ]))
    expect_done("pack -o film -s stem.wav mix.wav")
    forge((edit _blocks, edit catalog) => {
      catalog.tracks[1].links[0].cuts = [
        archive.Cut { frame: 2500, delay: 2000 },
        archive.Cut { frame: 4000, delay: 0 },
      ]
    })

    expect_done("unpack film out")
    expect contents("out/mix.wav") == contents("mix.wav")
    expect_cuts("mix.wav", [
      "0 to 2500: stem.wav from 0",
      "2500 to 4000: stem.wav from 500",
      "4000 to 6000: stem.wav from 4000",
    ])
    expect run_command("show film --ramps").stdout.lines()[2..] == [
      "  stem.wav, in step, in 75.00% of it",
      "  stem.wav, 2,000 frames (0.0417 s) late, in 25.00% of it",
      "    channel 1, 0.0000 to 0.0521 s: stem.wav channel 1 at delay 0, gain 1.0000 to 0.7500",
      "    channel 1, 0.0521 to 0.0833 s: stem.wav channel 1 at delay 2000, gain 0.7500 to 0.6000",
      "    channel 1, 0.0833 to 0.1250 s: stem.wav channel 1 at delay 0, gain 0.6000 to 0.4000",
    ]
  })
}

test "show gives over eight delays of a track one line" with scenarios {
  with_tool(() => {
    count = each(8, 9)
    phrase = ringing(1, 1000, 400_000.0)
    write_file("stem.wav", wav_file(3, [phrase.repeat(10)]))
    write_file("mix.wav", contents("stem.wav"))
    expect_done("pack -o film -s stem.wav mix.wav")
    forge((edit _blocks, edit catalog) => {
      cuts =
        List.filled_by(count - 1, i => archive.Cut { frame: 1000 * (i + 1), delay: 1000 * (i + 1) })
      catalog.tracks[1].links = [archive.Link { track: 0, delay: 0, cuts }]
    })

    lines = run_command("show film").stdout.lines().map(line => Text(line))
    if count == 8 {
      expect lines.size == 10 and lines[2] == "  stem.wav, in step, in 10.00% of it"
    } else {
      expect lines[2..] == ["  stem.wav, at 9 delays, in 100.00% of it"]
    }
  })
}

test "an archive that has one name twice is refused" with scenarios {
  with_tool(() => {
    expect_done("pack -o film -s a.wav b.wav")
    forge((edit _blocks, edit catalog) => { catalog.tracks[1].name = "a.wav" })
    expect_refusal("unpack film out", "film is damaged or incomplete")
  })
}

// Two frames of 8-bit samples.
fn wide_file(channels: Int) -> List<u8> {
  samples = List.filled_by(2 * channels, i => u8(7 * i % 100))
  riff([format_chunk(1, channels, 1), chunk("data", samples)])
}

test "a track may have 256 channels, and no more" with scenarios {
  with_tool(() => {
    write_file("wide.wav", wide_file(256))
    write_file("wider.wav", wide_file(each(257, 65_535)))
    message = "can't pack wider.wav: it has more than 256 channels"
    expect_refusal("pack -o film -s wider.wav", message)
    expect_refusal("pack -o film -s a.wav wider.wav", message)
    expect read_file_bytes("film") is none
    expect_round_trip(["wide.wav"], [])
  })
}

// Gives a mix some links to an empty stem, which take almost no room in the archive.
fn forge_links(channels: wav.Channels, links: Size, version: u8) {
  write_file("empty.wav", wav_file(2, [[]]))
  expect_done("pack -o film -s empty.wav a.wav")
  forge((edit _blocks, edit catalog) => {
    catalog.tracks[0].format.channels = channels
    catalog.tracks[1].links = List.filled_by(links, delay => archive.Link { track: 0, delay })
  })

  var forged = contents("film")
  forged[archive.signature.size - 1] = version
  trailer = forged.size - 12
  encoded = forged[trailer - Int(forged.load_le64(trailer))..trailer]
  checksum = archive.catalog_crc(forged[..archive.signature.size], encoded)
  forged.truncate(trailer + 8)
  forged.put_le32(checksum)
  write_file("film", forged)
}

test "an archive with too many channels or links is damaged, whichever version wrote it"
    with scenarios {
  (channels, links) = each((257, 0), (1, 9), (65_535, 8))
  with_tool(() => {
    forge_links(channels, links, each('1', '2', '3'))
    expect_refusal("unpack film out", "film is damaged or incomplete")
    expect_refusal("show film", "film is damaged or incomplete")
    expect read_file_bytes("out/a.wav") is none and read_file_bytes("out/empty.wav") is none
  })
}

test "an archive that's just within the limits opens" with scenarios {
  with_tool(() => {
    forge_links(256, 8, each('1', '2', '3'))
    expect_done("unpack film out")
    expect contents("out/a.wav") == contents("a.wav")
  })
}

fn catalog_in(path: Str) -> archive.Catalog {
  packed = contents(path)
  archive.read_catalog(packed.size, (at, size) => copy packed[at..at + size])
}

// Every file on the machine, hidden or not. The fake disk keeps removed ones too, under a zero
// byte.
fn all_files() -> Map<Text, List<u8>> {
  var files = main_host().edit_disk(disk => copy disk.files)
  files.retain((path, _) => not path.has(0))
  files
}

fn expect_refused_drop(arguments: Str, message: Str) {
  before = all_files()
  expect_refusal("drop {arguments}", message)
  expect all_files() == before
}

// Drops a mix from film. The other tracks have to be shown and unpacked just as they were.
fn expect_dropped(mix: Str) {
  var files = all_files()
  expect_done("drop --out new film {mix}")
  files["new"] = contents("new")
  expect all_files() == files

  var shown = "", is_kept = true
  for line in run_command("show film --ramps").stdout.lines() {
    if not line.starts_with(" ") { is_kept = not line.starts_with("{mix}: ") }
    if is_kept { shown.add("{line}\n") }
  }

  expect run_command("show new --ramps") == CommandResult { stdout: shown }
  expect_done("unpack film before")
  expect_done("unpack new after")
  for track in catalog_in("film").tracks {
    expect read_file_bytes("after/{track.name}")
      == if track.name == mix { none } else { contents("before/{track.name}") }
  }
}

test "a mix is dropped, and the other tracks stay" with scenarios {
  with_tool(() => {
    (dialogue, music) = (offset_hiss(1, 4096), offset_hiss(2, 4608))
    write_file("dialogue.wav", narrow_file(dialogue))
    write_file("music.wav", narrow_file(music))
    write_file("rough.wav", narrow_file(dialogue))
    write_file("score.wav", narrow_file(music[512..]))
    expect_done("pack -o a.stems -s dialogue.wav -s music.wav rough.wav score.wav")
    expect_done("drop -o b.stems a.stems rough.wav")
    expect run_command("cuts b.stems score.wav")
      == CommandResult { stdout: "0 to 4096: music.wav from 512\n" }
    expect_refusal("cuts b.stems rough.wav", "b.stems has no mix named rough.wav")
    expect run_command("cuts a.stems rough.wav")
      == CommandResult { stdout: "0 to 4096: dialogue.wav from 0\n" }
    expect_refused_drop("-o c.stems a.stems music.wav", "a.stems has no mix named music.wav")
    expect_refused_drop("-o b.stems a.stems score.wav", "b.stems: it already exists")
    expect_done("unpack b.stems out")
    expect all_files().count((path, _) => path.starts_with("out/")) == 3
    for name in ["dialogue.wav", "music.wav", "score.wav"] {
      expect contents("out/{name}") == contents(name)
    }
  })
}

test "what can't be dropped is refused, and leaves nothing behind" with scenarios {
  with_tool(() => {
    expect_done("pack -o film -s a.wav b.wav")
    expect_done("pack -o alone b.wav")
    expect_refused_drop("-o new film tv.wav", "film has no mix named tv.wav")
    expect_refused_drop("-o new alone b.wav", "b.wav is the only track in alone")
    expect_refused_drop("-o film film b.wav", "film: it already exists")
    expect_refused_drop("-o new a.wav b.wav", "a.wav isn't an archive that this version can read")
    expect run_command("drop film b.wav").exit_code == 2
  })
}

test "a drop doesn't remove its archive, even if that's the draft that a killed run left"
    with scenarios {
  with_tool(() => {
    expect_done("pack -o film -s a.wav b.wav")
    left = ".n.af63e34c8601f871.saving~"
    write_file(left, contents("film"))
    expect_refused_drop("-o n {left} b.wav", "{left} is another run's draft, so rename it first")
    expect_done("drop -o n film b.wav")
    expect read_file_bytes(left) is none
  })
}

// The last two mixes draw on noisy.wav, and plain.wav only on the stem.
fn pack_mixes_of_a_mix() {
  dialogue = write_stems()[0]
  noise = hiss(5, frames, 50_000)
  noisy = List.filled_by(frames, i => dialogue[i] + noise[i])
  write_file("plain.wav", wav_file(3, [dialogue]))
  write_file("noisy.wav", wav_file(3, [noisy]))
  write_file("late.wav", wav_file(3, [delayed(noisy, 60, frames + 60)]))
  write_file("early.wav", wav_file(3, [delayed(noisy, -90, frames)]))
  expect_done("pack -o film -s dialogue.wav plain.wav noisy.wav late.wav early.wav")
}

test "mixes still draw on the right tracks when one before or after them is dropped"
    with scenarios {
  with_tool(() => {
    pack_mixes_of_a_mix()
    expect_dropped(each("plain.wav", "late.wav", "early.wav"))
  })
}

test "a mix that others draw on can only be dropped after them" with scenarios {
  with_tool(() => {
    pack_mixes_of_a_mix()
    refusal = "can't drop noisy.wav: it's needed to restore"
    expect_refused_drop("-o new film noisy.wav", "{refusal} late.wav, early.wav")
    expect_done("drop -o fewer film early.wav")
    expect_refused_drop("-o new fewer noisy.wav", "{refusal} late.wav")
    expect_done("drop -o fewest fewer late.wav")
    expect_done("drop -o new fewest noisy.wav")
    expect catalog_in("new").tracks.map(track => track.name) == ["dialogue.wav", "plain.wav"]
  })
}

// dithered.wav has a link to limited.wav, which none of its ramps uses.
test "a mix is dropped from an archive of an earlier version" with scenarios {
  (packed, mix) = each(
    (first_version, "limited.wav"),
    (first_version, "plain.wav"),
    (first_version, "dithered.wav"),
    (first_version_floats, "pcm.wav"),
    (second_version, "swapped.wav"),
  )
  with_tool(() => {
    write_file("film", packed)
    expect_dropped(mix)
  })
}

// The wide mix has so many channels that a ramp on the link after it takes another byte.
test "a link that no ramp uses doesn't stop a drop, and those after it still work" with scenarios {
  noise = ringing(1, 600, 400_000.0).map(sample => F64(sample))
  encoding = each(wav.Encoding.pcm24, :float32)
  with_tool(() => {
    write_file("wide.wav", wide_file(each(1, 9)))
    write_file("noise.wav", encoded_file(:pcm24, noise))
    write_file("mix.wav", encoded_file(encoding, noise.map(value => 0.7079 * value)))
    expect_done("pack -o film wide.wav noise.wav mix.wav")
    relink_last([0, 1])
    expect run_command("show film").stdout.ends_with("  noise.wav, in step, in 100.00% of it\n")
    expect_refused_drop(
      "-o new film noise.wav",
      "can't drop noise.wav: it's needed to restore mix.wav",
    )
    expect_dropped("wide.wav")
    expect contents("after/mix.wav") == contents("mix.wav")
  })
}

// Codes film's last track again, with a link to each of these tracks. It has to have one block.
fn relink_last(tracks: [Size]) {
  var catalog = catalog_in("film")
  last = catalog.tracks.size - 1
  front = copy contents("film")[..catalog.places(last)[0].offset]
  links = tracks.map(track => archive.Link { track, delay: 0 })
  Track { format, frames: size, .. } = catalog.tracks[last]
  sources = links.map(link => {
    source = catalog.tracks[link.track]
    channels = if source.frames == size {
      planes_in(source)
    } else {
      planes.silent(source.format.channels, size)
    }

    block.Source { track: link.track, role: source.role, channels }
  })

  stored = block.encode(format, size, sources, planes_in(catalog.tracks[last]))
  edit track = catalog.tracks[last]
  track.links = links
  track.blocks[0] = archive.Block {
    ..track.blocks[0],
    size: stored.size,
    stored_crc: crc.crc32(0, stored),
  }

  write_file("film", concat([front, stored, catalog.ending()]))
}

fn planes_in(track: Track) -> planes.Planes {
  var samples = planes.silent(track.format.planes(), track.frames)
  planes.split(track.format, contents(track.name)[track.head.size..], edit samples, 0)
  samples
}

test "a mix isn't dropped if only a float's lowest bits draw on it" with scenarios {
  source = ringing(1, frames, 400_000.0).map(sample => F64(sample))
  with_tool(() => {
    write_file("loud.wav", encoded_file(:pcm24, source))
    write_file("faint.wav", encoded_file(:float32, source.map(value => 1e-8 * value)))
    expect_done("pack -o film loud.wav faint.wav")
    relink_last([0])
    expect run_command("show film").stdout.lines().size == 2
    expect_cuts("faint.wav", ["0 to 5000: loud.wav from 0"])
    expect_refused_drop(
      "-o new film loud.wav",
      "can't drop loud.wav: it's needed to restore faint.wav",
    )
  })
}

test "drop reports damage as show does, in whichever track it is" with scenarios {
  with_tool(() => {
    pack_mixes_of_a_mix()
    (catalog, index) = (catalog_in("film"), each(0..5))
    offset = catalog.places(index)[0].offset
    if each(true, false) {
      forge((edit blocks, edit _catalog) => { blocks[offset - archive.signature.size] ^= 1 })
    } else {
      var damaged = contents("film")
      damaged[offset + 9] ^= 1
      write_file("film", damaged)
    }

    message = "the archive is damaged in {catalog.tracks[index].name}"
    expect run_command("show film").stderr == "stempack: {message}\n"
    expect_refused_drop("-o new film plain.wav", message)
    expect_refused_drop("-o new film noisy.wav", message)
  })
}

test "a forged block that has to be renumbered is refused, or unpacks as it did before" (
  at: u8,
  byte: u8,
) with scenarios {
  with_tool(() => {
    write_file("c.wav", contents("b.wav"))
    expect_done("pack -o film a.wav b.wav c.wav")
    relink_last([0, 1])
    forge((edit blocks, edit catalog) => {
      blocks[blocks.size - 1 - Int(at) % catalog.tracks[2].stored_size()] = byte
    })

    (shown, dropped) = (run_command("show film"), run_command("drop -o new film a.wav"))
    if shown.exit_code != 0 {
      expect dropped == CommandResult { exit_code: 1, stderr: shown.stderr }
    } else if run_command("show film --ramps").stdout.contains("s: a.wav channel") {
      expect dropped.stderr == "stempack: can't drop a.wav: it's needed to restore c.wav\n"
    } else {
      expect dropped == CommandResult {}
      expect run_command("unpack new after") == run_command("unpack film before")
      expect read_file_bytes("after/c.wav") == read_file_bytes("before/c.wav")
    }
  })
}

test "whatever fails while dropping, the old archive stays, and the new is whole or absent"
    with scenarios {
  with_tool(() => {
    write_file("c.wav", contents("a.wav"))
    expect_done("pack -o film -s a.wav b.wav c.wav")
    expect_done("drop -o whole film b.wav")
    original = contents("film")
    result = simulate(() => run_command("drop -o new film b.wav"))
    expect contents("film") == original
    if read_file_bytes("new") is some(saved) {
      expect saved == contents("whole")
    } else {
      expect result.exit_code != 0
    }
  })
}

test "of two drops to the same name, one is refused" with scenarios {
  with_tool(() => {
    expect_done("pack -o film a.wav b.wav")
    results = simulate(only: [], () => {
      tasks.map(["a.wav", "b.wav"], name => run_command("drop -o new film {name}"))
    })

    expect results.count(result => result.exit_code == 0) == 1
    kept = if results[0].exit_code == 0 { "b.wav" } else { "a.wav" }
    expect_done("unpack new out")
    expect contents("out/{kept}") == contents(kept)
  })
}
