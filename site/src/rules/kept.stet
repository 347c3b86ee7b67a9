// A cloth as it's saved on the shelf.
import codec
import json { Json }
import ./dye { Dye, Strength }
import ./grid { patch_count }

// `dyes` is in base64. Each patch has two bytes of green, and then six of blue.
pub data Kept { kept_at: Moment, dips: u32, dyes: Text }
pub Kept is Json

const patch_size = 8
const blue_bits = 48

pub fn Kept.of(dyes: [Dye], dips: Int, kept_at: Moment) -> Kept {
  var bytes = List<u8>()
  for dye in dyes {
    bytes.put_be64((u64(dye.green) << blue_bits) | u64(dye.blue))
  }

  Kept { kept_at, dips: u32(dips), dyes: codec.base64(bytes) }
}

// This is none if what was saved isn't a whole cloth.
pub fn Kept.unpacked(self) -> List<Dye>? {
  bytes = try codec.from_base64(@dyes)
  if bytes.size != patch_count * patch_size { return none }

  var dyes = List<Dye>()
  for patch in 0..patch_count {
    word = try bytes.be64(patch * patch_size)
    green = try Strength.of(Int(word >> blue_bits))
    dyes.push(Dye { green, blue: Int(word & ((1 << blue_bits) - 1)) })
  }

  dyes
}

test "a cloth comes off the shelf as it went on" (green: Strength, blue: u32) {
  dyes = List.filled_by(patch_count, patch => Dye { green, blue: Int(blue) + patch })
  expect Kept.of(dyes, 1, Moment.epoch()).unpacked() == dyes
}

test "a damaged cloth isn't read" {
  whole = Kept.of(List.filled(patch_count, Dye {}), 1, Moment.epoch())
  for dyes in ["", "not base64", whole.dyes[4..], "////{whole.dyes[4..]}"] {
    expect Kept { ..whole, dyes }.unpacked() is none
  }
}
