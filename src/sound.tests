import system { FakeDisk }
import ./sounds { delayed, hiss, wav_file }

with Fs, Disk, FileInfo, FileControl = FakeDisk.new()

fn stereo(frames: Size) -> Planes { [hiss(1, frames, 90_000), hiss(2, frames, 90_000)] }

fn stem_of(samples: Planes) -> Sound {
  io.save("stem.wav", wav_file(3, samples))
  format = wav.Format { encoding: :pcm24, channels: 2, rate: 48_000 }
  layout = wav.Layout { format, start: 44, frames: samples[0].size }
  Sound { name: "stem.wav", role: :stem, file: io.open("stem.wav"), layout }
}

// Packing reads a source a block at a time into new planes, and unpacking reads it a window at a
// time into planes that it has used before. Both have to hear the same.
fn expect_heard(samples: Planes, first: Int, frames: Size) {
  stem = stem_of(samples)
  heard = samples.map(plane => delayed(plane, -first, frames))
  expect stem.channels(first, frames) == heard

  var used = List.filled(2, List.filled(frames + 1, i32(77))), room = List.filled(5, u8(9))
  stem.read(first, frames, edit used, edit room)
  expect used == heard.map(plane => plane + [77])
}

test "any frames of a source read as they are, with silence around it" (first: i8, frames: u8) {
  expect_heard(stereo(100), first, frames)
}

test "frames that are read in several parts read as they are" {
  expect_heard(stereo(17_000), each(-3, 5), 17_000)
}

test "a link hears each frame at the delay of the last cut" (
  first: u8,
  frames: u8,
  delays: [i8; 3],
) {
  samples = stereo(200)
  cuts = [(100, delays[1]), (180, delays[2])].map(((frame, delay)) => archive.Cut { frame, delay })
  var used = List.filled(2, List.filled(frames, i32(77))), room = List<u8>()
  link = Link { track: 0, delay: delays[0], cuts }
  stem_of(samples).read_through(link, first, frames, edit used, edit room, false)
  expect used == samples.map(plane => List.filled_by(frames, i => {
    frame = first + i
    plane.get(frame - delays[Int(frame >= 100) + Int(frame >= 180)]) else 0
  }))
}
