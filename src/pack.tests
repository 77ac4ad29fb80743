import system { FakeDisk }
import ./sounds { ringing, wav_file }

with Fs, Disk, FileInfo, FileControl = FakeDisk.new()

test "a track that's changed while it's being packed stops the pack" {
  io.save("voice.wav", wav_file(2, [ringing(1, 100, 900.0)]))
  tracks: List<Opened> = [open_track("voice.wav", "voice.wav", :stem)]
  writer = io.open_to_write("voice.wav")
  if each(true, false) { writer.add("more") } else { writer.resize(50) }

  expect pack(tracks, "film") fails io.Error { reason: :changed, .. }
  expect not io.exists("film")
}

test "an archive that doesn't read back as it was written is refused" {
  io.save("voice.wav", wav_file(2, [ringing(1, 100, 900.0)]))
  pack([open_track("voice.wav", "voice.wav", :stem)], "film")
  catalog = unpack.catalog_in(io.open("film"))
  expect read_back(io.open("film"), catalog) succeeds

  var other = copy catalog
  other.tracks[0].tail.push(0)
  expect read_back(io.open("film"), other) fails Refusal.damaged_catalog(_)

  io.open_to_write("film").write_at(20, "xxxx")
  expect read_back(io.open("film"), catalog) fails Refusal.damaged_track("voice.wav")
}
