// Colors the pixels of a raster.
import ../rules/grid { patch_at, side }
import ../rules/noise { speckle }
import ./color { Color }
import ./raster { Raster, bare }

const threads_a_patch = 4
const weave_side = side * threads_a_patch

// How much lighter or darker the threads make each small part of the cloth.
pub fn plain_weave() -> List<F64> {
  List.filled_by(weave_side * weave_side, i => {
    (x, y) = (i % weave_side, i / weave_side)
    2.6 * (speckle(x, y / 23, 5) + speckle(x / 23, y, 6)) + 4.0 * speckle(x, y, 7)
  })
}

// Returns four bytes for each pixel, as a canvas takes them. `colors` has one for each patch.
pub fn shaded(raster: Raster, colors: [Color], weave: [F64]) -> List<u8> {
  var pixels = List.filled(raster.width * raster.height * 4, u8(0))
  for y in 1..raster.height - 1 {
    for pixel in y * raster.width + 1..(y + 1) * raster.width - 1 {
      if raster.orders[pixel] == bare { continue }

      (row, column) = (raster.rows[pixel], raster.columns[pixel])
      color = color_between(colors, row, column)
      grain = weave[thread_at(row) * weave_side + thread_at(column)]
      light = light_at(raster, pixel)
      pixels[pixel * 4] = byte(color.red * light + grain)
      pixels[pixel * 4 + 1] = byte(color.green * light + grain)
      pixels[pixel * 4 + 2] = byte(color.blue * light + grain)
      pixels[pixel * 4 + 3] = opacity_at(raster, pixel)
    }
  }

  pixels
}

fn color_between(colors: [Color], row: F64, column: F64) -> Color {
  (top, left) = (row.to_int_clamped(0, side - 2), column.to_int_clamped(0, side - 2))
  (down, across) = (row - F64(top), column - F64(left))
  patch = patch_at(top, left)
  (colors[patch] * (1.0 - across) + colors[patch + 1] * across) * (1.0 - down)
    + (colors[patch + side] * (1.0 - across) + colors[patch + side + 1] * across) * down
}

fn thread_at(position: F64) -> Int {
  (position * F64(threads_a_patch)).to_int_clamped(0, weave_side - 1)
}

// A pixel is in shadow if there's a higher layer just beside it, which shows the edges of folds.
fn light_at(raster: Raster, pixel: Int) -> F64 {
  if pixel < 7 * raster.width { return 1.0 }

  above = raster.orders[pixel] + 0.6
  var light = 1.0
  if raster.orders[pixel - raster.width - 1] > above { light -= 0.07 }
  if raster.orders[pixel - 3 * raster.width - 2] > above { light -= 0.09 }
  if raster.orders[pixel - 6 * raster.width - 5] > above { light -= 0.08 }
  if raster.orders[pixel + raster.width + 1] > above { light -= 0.07 }
  light
}

// The outline fades, so that its steps don't show.
fn opacity_at(raster: Raster, pixel: Int) -> u8 {
  var opacity: u8 = 255
  if raster.orders[pixel - 1] == bare or raster.orders[pixel + 1] == bare { opacity -= 100 }
  if raster.orders[pixel - raster.width] == bare or raster.orders[pixel + raster.width] == bare {
    opacity -= 100
  }

  opacity
}

fn byte(value: F64) -> u8 { u8(value.to_int_clamped(0, 255)) }
