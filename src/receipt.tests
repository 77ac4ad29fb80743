import system { FakeDisk }
import ./archive { Block }
import ./wav

with Fs, Disk, FileInfo, FileControl = FakeDisk.new()

const head_size = 44

// Each track has a block of ones, and then a block of three twos.
fn twin(name: Str) -> Track {
  blocks: List<Block> = [
    Block { size: 1, stored_crc: 0, sound_crc: crc.crc32(0, List.filled(block_frames, u8(1))) },
    Block { size: 1, stored_crc: 0, sound_crc: crc.crc32(0, [2, 2, 2]) },
  ]
  Track {
    name,
    role: :stem,
    format: wav.Format { encoding: :pcm8, channels: 1, rate: 48_000 },
    frames: block_frames + 3,
    head: List.filled(head_size, u8(0)),
    tail: [],
    links: [],
    blocks,
  }
}

fn written(drafts: [Sound], track: Size, frame: Size, bytes: [u8]) -> Receipt {
  var receipt = Receipt(track, head_size + frame)
  receipt.write(drafts, bytes[..1])
  receipt.write(drafts, bytes[1..])
  receipt
}

test "a track is whole only with the right bytes in the right place for each of its blocks" {
  catalog = Catalog { tracks: [twin("a"), twin("b")] }
  var drafts = List<Sound>()
  for track in catalog.tracks {
    file = io.open_to_write("./{track.name}")
    drafts.push(Sound { name: track.name, role: :stem, file, layout: track.layout() })
  }

  ones = List.filled(block_frames, u8(1))
  (a_first, a_last) = (written(drafts, 0, 0, ones), written(drafts, 0, block_frames, [2, 2, 2]))
  (b_first, b_last) = (written(drafts, 1, 0, ones), written(drafts, 1, block_frames, [2, 2, 2]))
  expect io.read("b")[head_size..] == ones + [2, 2, 2]
  expect whole_count(catalog, [b_last, a_first, b_first, a_last]) == 2
  expect whole_count(catalog, [a_first, a_last, b_first, b_first]) == 1
  expect whole_count(catalog, [a_first, b_first, b_last]) == 0
  expect whole_count(catalog, []) == 0

  wrong = written(drafts, 1, block_frames, [2, 2, 3])
  misplaced = written(drafts, 1, block_frames + 1, [2, 2, 2])
  expect whole_count(catalog, [a_first, a_last, b_first, wrong, misplaced]) == 1
}
