// Reads an archive, and restores its tracks.

import cores
import crc
import io
import ./archive { Catalog, NotAnArchive, Place, Track }
import ./block
import ./damage { Damaged }
import ./planes
import ./refusal { Refusal }
import ./sound { Sound, batch_size, read_known }

pub type Archive { file: io.File, pub readonly catalog: Catalog }

pub fn Archive.open(path: Path) -> Archive {
  file = io.open(path)
  catalog = archive.read_catalog(file.size(), (at, size) => read_known(file, at, size)) catch e {
    match e {
      NotAnArchive(_) => fail Refusal.not_an_archive(file.name)
      Damaged(_) => fail Refusal.damaged_catalog(file.name)
      io.Error(error) => fail error
    }
  }

  Archive { file, catalog }
}

pub fn Archive.stored_block(self, place: Place) -> List<u8> {
  stored = read_known(@file, place.offset, place.block.size)
  if crc.crc32(0, stored) != place.block.stored_crc { fail Damaged {} }
  stored
}

// Each track appears whole or not at all.
pub fn Archive.unpack(self, destination: Path) {
  folder = io.Folder.open_or_create(destination)
  _lock = folder.lock()
  for track in @catalog.tracks { require_free(folder, track.name) }

  // A mix reads its stems back from the files that have just been restored.
  var restored = List<Sound>()
  for index, track in @catalog.tracks {
    // On a disk that ignores case, an earlier track may have taken this name.
    require_free(folder, track.name)
    folder.save_with(track.name, add => {
      add(track.head)
      for batch in @catalog.places(index).chunks(batch_size) {
        for bytes in cores.map(batch, place => @restore_block(track, place, restored)) {
          add(bytes)
        }
      }

      add(track.tail)
    }) catch Damaged(_) {
      fail Refusal.damaged_track(track.name)
    }

    file = folder.open(track.name)
    stat = file.stat()
    restored.push(Sound { name: track.name, role: track.role, file, stat, layout: track.layout() })
  }
}

fn require_free(folder: io.Folder, name: Str) {
  if folder.exists(name) { fail folder.error(name, :exists) }
}

fn Archive.restore_block(self, track: Track, place: Place, earlier: [Sound]) -> List<u8> {
  // Nothing is restored unless it has the checksum of what was packed.
  claim if succeeds { crc.crc32(0, result) == place.block.sound_crc }

  stored = @stored_block(place)
  sources = sound.sources(earlier, track.links, place.first_frame, place.frames)
  samples = block.decode(track.format, place.frames, sources, stored)
  var restored = List.filled(place.frames * track.format.frame_bytes(), u8(0))
  planes.join(track.format, samples, 0, edit restored)
  if crc.crc32(0, restored) != place.block.sound_crc { fail Damaged {} }
  restored
}
