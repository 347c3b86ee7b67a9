// A cloth as it's saved on the shelf.
import codec
import json { Json }
import ./dye { Dye, Strength }
import ./grid { patch_count }

// `dyes` is in base64. Each patch has two bytes of green, and then six of blue.
pub data Kept { kept_at: Moment, dips: u32, dyes: Text }
pub Kept is Json

const patch_size = 8
const blue_bits = 48

pub fn Kept.of(dyes: [Dye], dips: Int, kept_at: Moment) -> Kept {
  var bytes = List<u8>()
  for dye in dyes {
    bytes.put_be64((u64(dye.green) << blue_bits) | u64(dye.blue))
  }

  Kept { kept_at, dips: u32(dips), dyes: codec.base64(bytes) }
}

// This is none if what was saved isn't a whole cloth.
pub fn Kept.unpacked(self) -> List<Dye>? {
  bytes = try codec.from_base64(@dyes)
  if bytes.size != patch_count * patch_size { return none }

  var dyes = List<Dye>()
  for patch in 0..patch_count {
    word = try bytes.be64(patch * patch_size)
    green = try Strength.of(Int(word >> blue_bits))
    dyes.push(Dye { green, blue: Int(word & ((1 << blue_bits) - 1)) })
  }

  dyes
}

// This copy, with the blue of another that has had the same dips. A damaged one is replaced.
pub fn Kept.with_blue_of(self, other: Kept) -> Kept {
  shelved = @unpacked() else return other
  turned = other.unpacked() else return self
  Kept.of(bluer_of(shelved, turned), other.dips, other.kept_at)
}

// Each patch of `shelved`, turned as far as it has in `other` if that's further.
fn bluer_of(shelved: [Dye], other: [Dye]) -> List<Dye> {
  require shelved.size == other.size
  claim result.size == shelved.size

  // Whatever the other cloth is, no patch loses blue, and none gains or loses dye.
  claim every patch, was in shelved {
    result[patch].blue >= was.blue
      and result[patch].green + result[patch].blue == was.green + was.blue
  }

  claim every patch, was in shelved {
    if other[patch].green + other[patch].blue == was.green + was.blue {
      result[patch].blue == max(was.blue, other[patch].blue)
    }
  }

  List.filled_by(shelved.size, patch => {
    was = shelved[patch]
    green = min(was.green, other[patch].green)
    Dye { green, blue: was.blue + (was.green - green) }
  })
}

test "a cloth comes off the shelf as it went on" (green: Strength, blue: u32) {
  dyes = List.filled_by(patch_count, patch => Dye { green, blue: Int(blue) + patch })
  expect Kept.of(dyes, 1, Moment.epoch()).unpacked() == dyes
}

test "a damaged cloth isn't read" {
  whole = Kept.of(List.filled(patch_count, Dye {}), 1, Moment.epoch())
  for dyes in ["", "not base64", whole.dyes[4..], "////{whole.dyes[4..]}"] {
    damaged = Kept { ..whole, dyes }
    expect damaged.unpacked() is none and damaged.with_blue_of(whole) == whole
  }
}
