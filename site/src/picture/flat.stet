// Pictures of a cloth laid flat.
import ../rules/dye { Dye }
import ../rules/grid { home_of, patch_count }
import ./color { color_of }
import ./mesh { Vertex, bounds_of }
import ./painter { Painter }
import ./pose { wrinkle }

const portrait_zoom = 8.0

// Four bytes for each patch, as a canvas takes them.
pub fn swatch_pixels(dyes: [Dye]) -> List<u8> {
  var pixels = List<u8>()
  for dye in dyes {
    color = color_of(dye)
    for part in [color.red, color.green, color.blue, 255.0] {
      pixels.push(u8(part.to_int_clamped(0, 255)))
    }
  }

  pixels
}

// A large square picture that shows the weave, and the length of its side.
pub fn portrait_pixels(dyes: [Dye]) -> (List<u8>, Int) {
  mesh = List.filled_by(patch_count, patch => {
    home = home_of(patch)
    Vertex { x: home.x, y: home.y, height: 0.4 * wrinkle(home) } * portrait_zoom
  })

  var painter = Painter()
  painter.shape(mesh, bounds_of(mesh))
  (painter.pixels(dyes), painter.raster.width)
}

test "a portrait shows the cloth the right way up" {
  (pixels, size) = portrait_pixels(List.filled_by(patch_count, patch => {
    Dye { blue: if home_of(patch).x > 64.0 and home_of(patch).y < 64.0 { 10_000 } else { 0 } }
  }))

  for (x, y, is_dyed) in [(765, 255, true), (255, 255, false), (765, 765, false)] {
    expect (pixels[(y * size + x) * 4] < 100) == is_dyed
  }
}
