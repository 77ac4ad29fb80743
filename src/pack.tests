import system { FakeDisk }
import ./sounds { ringing, wav_file }

with Fs, Disk, FileInfo, FileControl = FakeDisk.new()

test "a track that's changed while it's being packed stops the pack" {
  io.save("voice.wav", wav_file(2, [ringing(1, 100, 900.0)]))
  tracks: List<Opened> = [open_track("voice.wav", "voice.wav", :stem)]
  writer = io.open_to_write("voice.wav")
  if each(true, false) { writer.add("more") } else { writer.resize(50) }

  expect pack(tracks, "film") fails io.Error { reason: :changed, .. }
  expect not io.exists("film")
}
