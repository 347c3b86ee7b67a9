// A cloth laid flat, with a pixel for each patch.
import ../rules/dye { Dye }
import ./color { color_of }

// Four bytes for each patch, as a canvas takes them.
pub fn swatch_pixels(dyes: [Dye]) -> List<u8> {
  var pixels = List<u8>()
  for dye in dyes {
    color = color_of(dye)
    for part in [color.red, color.green, color.blue, 255.0] {
      pixels.push(u8(part.to_int_clamped(0, 255)))
    }
  }

  pixels
}
