// A receipt says what was written to a track's draft. Only this module can make one, and only by
// writing, so the receipts decide which tracks are whole, whatever the schedule did.

import crc
import io
import ./archive { Catalog, Track, block_frames }
import ./sound { Sound }

// `bytes` were written one after another from `offset` on.
pub type Receipt {
  pub readonly track: Size,
  pub readonly offset: Size,
  pub readonly size: Size = 0,
  pub readonly checksum: u32 = 0,
  pub readonly bytes: ProofOnly<List<u8>> = proof_only([]),
}
  claim @size == @bytes.size, @checksum == crc.crc32_of(0, @bytes)
  claim every method { @track == old @track and @offset == old @offset }

pub fn Receipt.new(track: Size, offset: Size) -> Receipt {
  claim result.track == track and result.offset == offset and result.size == 0

  Receipt { track, offset }
}

// Writes the next bytes to the track's draft.
pub fn Receipt.write(edit self, drafts: [Sound], bytes: [u8]) {
  require @track < drafts.size, @size + bytes.size <= 1 << 56
  claim @bytes == if succeeds { old @bytes + bytes } else { old @bytes }
  claim if succeeds { io.File.write_at returned _ }
  claim before io.File.write_at(file, at, data) {
    file.handle == drafts[old @track].file.handle
      and at == old @offset + old @size
      and data == bytes
  }

  drafts[@track].file.write_at(@offset + @size, bytes)
  (@size, @checksum) = (@size + bytes.size, crc.crc32(@checksum, bytes))
  @bytes = proof_only(@bytes + bytes)
}

// The receipt's bytes fill the place of one block in its track, and have that block's checksum.
pub spec fn Receipt.is_for(self, track: Track, block: Int) -> Bool {
  first_frame = block * block_frames
  frame_bytes = track.format.encoding.width * track.format.channels
  0 <= block < track.blocks.size
    and @offset == track.head.size + first_frame * frame_bytes
    and @bytes.size == min(block_frames, track.frames - first_frame) * frame_bytes
    and crc.crc32_of(0, @bytes) == track.blocks[block].sound_crc
}

// Every block of a track has been written and checked.
pub spec fn is_whole(catalog: Catalog, track: Int, receipts: [Receipt]) -> Bool {
  0 <= track < catalog.tracks.size and every block in 0..catalog.tracks[track].blocks.size {
    any receipt in receipts {
      receipt.track == track and receipt.is_for(catalog.tracks[track], block)
    }
  }
}

// What a receipt says, as a key.
data Summary { track: Size, offset: Int, size: Int, checksum: u32 }

fn Receipt.summary(self) -> Summary {
  Summary { track: @track, offset: @offset, size: @size, checksum: @checksum }
}

// How many tracks come before the first that isn't whole.
pub fn whole_count(catalog: Catalog, receipts: [Receipt]) -> Size {
  claim result <= catalog.tracks.size
  claim every track in 0..result { is_whole(catalog, track, receipts) }
  claim not is_whole(catalog, result, receipts)

  written = Set.of(receipts.map(receipt => receipt.summary()))
  for index, track in catalog.tracks {
    invariant every earlier in 0..index { is_whole(catalog, earlier, receipts) }

    for block in 0..track.blocks.size {
      invariant every earlier in 0..block {
        any receipt in receipts { receipt.track == index and receipt.is_for(track, earlier) }
      }

      first_frame = block * block_frames
      wanted = Summary {
        track: index,
        offset: track.layout().offset_of(first_frame),
        size: min(block_frames, track.frames - first_frame) * track.format.frame_bytes(),
        checksum: track.blocks[block].sound_crc,
      }

      if not written.has(wanted) { return index }
    }
  }

  catalog.tracks.size
}

// Gathers the receipts of several cores.
pub type Pile { receipts: List<Receipt> = [] }

pub fn Pile.new() -> Pile { Pile {} }
pub fn Pile.add(edit self, take receipt: Receipt) { @receipts.push(receipt) }
pub fn Pile.take_all(edit self) -> List<Receipt> { replace(edit @receipts, []) }
