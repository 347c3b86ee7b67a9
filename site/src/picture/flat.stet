// Pictures of a cloth laid flat.
import ../rules/dye { Dye }
import ../rules/grid { home_of, patch_count }
import ./color { color_of }
import ./mesh { Vertex, bounds_of }
import ./painter { Picture, new_painter, paint, set_shape }
import ./pose { wrinkle }

const portrait_zoom = 8.0

// Four bytes for each patch, as a canvas takes them.
pub fn swatch_pixels(dyes: [Dye]) -> List<u8> {
  var pixels = List<u8>()
  for dye in dyes {
    color = color_of(dye)
    for part in [color.red, color.green, color.blue, 255.0] {
      pixels.push(u8(part.to_int_clamped(0, 255)))
    }
  }

  pixels
}

// A large square picture that shows the weave.
pub fn portrait(dyes: [Dye]) -> Picture {
  mesh = List.filled_by(patch_count, patch => {
    home = home_of(patch)
    Vertex { x: home.x, y: home.y, height: 0.4 * wrinkle(home) } * portrait_zoom
  })

  var painter = new_painter()
  set_shape(edit painter, mesh, bounds_of(mesh), 1)
  paint(painter, dyes)
}

test "a portrait shows the cloth the right way up" {
  picture = portrait(List.filled_by(patch_count, patch => {
    Dye { blue: if home_of(patch).x > 64.0 and home_of(patch).y < 64.0 { 10_000 } else { 0 } }
  }))

  for (x, y, is_dyed) in [(765, 255, true), (255, 255, false), (765, 765, false)] {
    expect (picture.pixels[(y * picture.width + x) * 4] < 100) == is_dyed
  }
}
