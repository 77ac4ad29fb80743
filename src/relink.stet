// Takes a track out of a stored block's inputs. The later inputs get lower numbers, so the ramps
// that name them are changed in place. Nothing else is, and the block keeps its size.

import cursor
import ./archive { Link }
import ./channel { Parsed }
import ./damage { Damaged }
import ./decoder { Origin }
import ./wav

// Each input's number once the links to a track are gone, or none if it goes with them.
pub fn numbers_without(track: Size, links: [Link], origins: [Origin?]) -> List<Size?> {
  require every origin in origins {
    if origin is some(known) { known.link < links.size }
  }

  claim result.size == origins.size and every i, number in result {
    (number is none) == (origins[i] is some(known) and links[known.link].track == track)
  }

  var numbers = List<Size?>(), next: Size = 0
  for origin in origins {
    if origin is some(known) and links[known.link].track == track {
      numbers.push(none)
    } else {
      numbers.push(next)
      next += 1
    }
  }

  numbers
}

// Returns none if a ramp uses an input that has no number. No number may be above its input's.
pub fn renumbered(format: wav.Format, frames: Size, numbers: [Size?], stored: [u8]) -> List<u8>?
    fails Damaged {
  claim if succeeds and result is some(out) { out.size == stored.size }
  claim if succeeds {
    any decoder.parse(_, _, _, bytes, with_remainders) returned planes {
      bytes == stored and with_remainders and (result is none) == not are_numbered(planes, numbers)
    }
  }

  var planes = decoder.parse(format, frames, numbers.size, stored, with_remainders: true)
  if not are_numbered(planes, numbers) { return none }
  for edit plane in planes {
    for edit stretch in plane.stretches {
      for edit ramp in stretch.ramps {
        ramp.input = numbers[ramp.input] else panic("it has a number")
      }
    }
  }

  // This is checked on every call, so that no slip here can cost anyone a sample.
  out = with_ramps_of(planes, stored) catch _ { panic("a block that was just parsed can be read") }
  if decoder.parse(format, frames, numbers.size, out, with_remainders: true) != planes {
    panic("a renumbered block differs only in its ramps' inputs")
  }

  out
}

fn are_numbered(planes: [Parsed], numbers: [Size?]) -> Bool {
  planes.all(
    plane => plane.stretches.all(
      stretch => stretch.ramps.all(ramp => numbers[ramp.input] is not none)
    )
  )
}

// Follows the layout that's given in block.stet, channel.stet and stretch.stet.
fn with_ramps_of(planes: [Parsed], stored: [u8]) -> List<u8> {
  var input = cursor.new(stored), out = copy stored
  for plane in planes {
    skip_varints(edit input, 1)  // the plane's size
    _ = input.bytes(2)           // its rounding and unused bits
    skip_varints(edit input, 2)  // its rails
    for stretch in plane.stretches {
      skip_varints(edit input, 2)  // the stretch's length and number of ramps
      for ramp in stretch.ramps {
        start = input.position()
        skip_varints(edit input, 1)
        fill_with_varint(edit out[start..input.position()], ramp.input * 16 + ramp.places)
        skip_varints(edit input, 2)  // the ramp's gains
      }

      _ = input.length_prefixed()  // the leftover
    }
  }

  out
}

fn skip_varints(edit input: cursor.Cursor, count: Size) {
  for _ in 0..count { _ = input.varint() }
}

// A varint may have more bytes than it needs, and every version reads those.
fn fill_with_varint(edit bytes: [u8], number: Int) {
  var rest = number
  for edit byte in bytes {
    byte = u8(rest % 128) | 0x80
    rest /= 128
  }

  bytes[bytes.size - 1] &= 0x7f
}
