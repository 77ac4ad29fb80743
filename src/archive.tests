fn catalog_of(file: [u8]) -> Catalog {
  read_catalog(file.size, (at, size) => copy file[at..at + size])
}

fn track(name: FileName, frames: Size, block_sizes: [Size]) -> Track {
  Track {
    name,
    role: :stem,
    format: wav.Format { encoding: :pcm16, channels: 1, rate: 48_000 },
    frames,
    head: [1, 2],
    tail: [3],
    links: [],
    blocks: block_sizes.map(size => Block { size, stored_crc: 0, sound_crc: 0 }),
  }
}

fn sample() -> Catalog {
  Catalog { tracks: [track("a.wav", 10, [2]), track("b.wav", block_frames + 5, [3, 1])] }
}

test "the catalog reads back, and says where each block is" {
  catalog = catalog_of(concat([signature, "aabbbc", sample().ending()]))
  expect catalog == sample()
  expect catalog.places(1).map(place => (place.offset, place.first_frame, place.frames))
    == [(10, 0, block_frames), (13, block_frames, 5)]
}

test "blocks that don't fill the file exactly are refused" {
  expect catalog_of(concat([
    signature,
    each("aabbb", "aabbbcc"),
    sample().ending(),
  ])) fails Damaged {}
}

test "a change to any byte after the blocks is noticed, and so is a cut" {
  whole = concat([signature, "aabbbc", sample().ending()])
  for at in 14..whole.size {
    var changed = copy whole
    changed[at] ^= 0x10
    expect catalog_of(changed) fails Damaged {}
    expect catalog_of(whole[..at]) fails Damaged {}
  }
}

// A Catalog without its rule, to write what no real one could.
data Forged is Bytes { tracks: List<Track> }

fn forged_with_links(first: List<Link>, second: List<Link>) -> List<u8> {
  tracks: List<Track> = [
    Track { ..track("a.wav", 0, []), links: first },
    Track { ..track("b.wav", 0, []), links: second },
  ]
  encoded = bytes.encode(Forged { tracks })
  concat([
    signature,
    encoded,
    u64(encoded.size).le_bytes(),
    catalog_crc(signature, encoded).le_bytes(),
  ])
}

test "an archive whose tracks depend on themselves is refused" {
  to_first = Link { track: 0, delay: 5 }
  to_second = Link { track: 1, delay: 5 }
  expect catalog_of(forged_with_links([], [to_first])).tracks[1].links == [to_first]
  expect catalog_of(forged_with_links([to_second], [to_first])) fails Damaged {}
  expect catalog_of(forged_with_links([], [to_second])) fails Damaged {}
}

// A Link without its rule, and the rest of a catalog to hold one.
data ForgedLink { track: Size, delay: Delay, cuts: List<Cut> }

data ForgedTrack {
  name: Text,
  role: Role = :mix,
  format: wav.Format = wav.Format { encoding: :pcm16, channels: 1, rate: 48_000 },
  frames: Size = 0,
  head: List<u8> = [],
  tail: List<u8> = [],
  links: List<ForgedLink> = [],
  blocks: List<Block> = [],
}

data ForgedCuts is Bytes { tracks: List<ForgedTrack> }

fn forged_with_cuts(frames: [Size]) -> List<u8> {
  link = ForgedLink { track: 0, delay: 0, cuts: frames.map(frame => Cut { frame, delay: 9 }) }
  encoded = bytes.encode(ForgedCuts {
    tracks: [ForgedTrack { name: "a.wav" }, ForgedTrack { name: "b.wav", links: [link] }],
  })

  concat([
    signature,
    encoded,
    u64(encoded.size).le_bytes(),
    catalog_crc(signature, encoded).le_bytes(),
  ])
}

test "an archive whose cuts are out of order, or too close together, is refused" {
  expect catalog_of(forged_with_cuts([5, 6, 1029, 1030])).tracks[1].links[0].cuts.size == 4
  expect catalog_of(forged_with_cuts([5, 6, 1028])) fails Damaged {}
  expect catalog_of(forged_with_cuts([5, 6, 1029, 1029])) fails Damaged {}
  expect catalog_of(forged_with_cuts([9000, 5])) fails Damaged {}
}

test "another kind of file isn't called damaged" {
  expect catalog_of(each("", "RIFF....WAVEfmt and so on")) fails NotAnArchive {}
}

test is_file_name {
  "mix.wav"    => true
  "..mix.wav"  => true
  "../mix.wav" => false
  ".."         => false
  ""           => false
}
