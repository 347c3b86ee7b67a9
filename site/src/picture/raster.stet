// Paints the mesh a pixel at a time. A 2D canvas has no way to draw thirty thousand shaded
// triangles that hide each other, at least not in one frame.
import ../rules/grid { patch_at, side }
import ../rules/noise { speckle }
import ../rules/point { Bounds }
import ./color { Color }
import ./mesh { Vertex }

const threads_a_patch = 4
const weave_side = side * threads_a_patch
const bare = -1e30

// A part of the stage, with four bytes for each pixel, as a canvas takes them.
pub type Raster {
  pub readonly left: Int,
  pub readonly top: Int,
  pub readonly width: Int,
  pub readonly height: Int,
  pub readonly pixels: List<u8>,
  // The order of the cloth that shows at each pixel.
  orders: List<F64>,
}

// A corner of a triangle, with its place in the weave.
type Corner { vertex: Vertex, color: Color, warp: F64, weft: F64 }

// How much lighter or darker the threads make each small part of the cloth.
pub fn plain_weave() -> List<F64> {
  List.filled_by(weave_side * weave_side, i => {
    (x, y) = (i % weave_side, i / weave_side)
    slubs = speckle(x, y / 23, 5) + speckle(x / 23, y, 6)
    0.014 * slubs + 0.022 * speckle(x, y, 7)
  })
}

pub fn Raster.new(area: Bounds) -> Raster {
  (left, top) = (area.left.floor().to_int_clamped(), area.top.floor().to_int_clamped())
  width = max(area.width().to_int_clamped() + 2, 1)
  height = max(area.height().to_int_clamped() + 2, 1)
  Raster {
    left,
    top,
    width,
    height,
    pixels: List.filled(width * height * 4, u8(0)),
    orders: List.filled(width * height, bare),
  }
}

pub fn Raster.paint(edit self, mesh: [Vertex], colors: [Color], weave: [F64]) {
  var upper = corners_in(0, mesh, colors)
  for row in 1..side {
    lower = corners_in(row, mesh, colors)
    for column in 1..side {
      @fill(upper[column - 1], upper[column], lower[column - 1], weave)
      @fill(upper[column], lower[column], lower[column - 1], weave)
    }

    upper = lower
  }

  @cast_shadows()
}

fn corners_in(row: Int, mesh: [Vertex], colors: [Color]) -> List<Corner> {
  List.filled_by(side, column => Corner {
    vertex: mesh[patch_at(row, column)],
    color: colors[patch_at(row, column)],
    warp: F64(column * threads_a_patch),
    weft: F64(row * threads_a_patch),
  })
}

fn Raster.fill(edit self, a: Corner, b: Corner, c: Corner, weave: [F64]) {
  (ax, ay) = (a.vertex.x - F64(@left), a.vertex.y - F64(@top))
  (bx, by) = (b.vertex.x - a.vertex.x, b.vertex.y - a.vertex.y)
  (cx, cy) = (c.vertex.x - a.vertex.x, c.vertex.y - a.vertex.y)
  area = bx * cy - by * cx
  if area.abs() < 1e-6 { return }

  (first_x, last_x) = pixels_between(ax, bx, cx, @width)
  (first_y, last_y) = pixels_between(ay, by, cy, @height)
  scale = 1.0 / area
  for y in first_y..last_y {
    for x in first_x..last_x {
      // The pixel is a blend of the corners, and is inside if none has a negative share.
      (dx, dy) = (F64(x) - ax, F64(y) - ay)
      of_b = (dx * cy - dy * cx) * scale
      of_c = (dy * bx - dx * by) * scale
      of_a = 1.0 - of_b - of_c
      if of_a < -1e-9 or of_b < -1e-9 or of_c < -1e-9 { continue }

      pixel = y * @width + x
      order = a.vertex.order * of_a + b.vertex.order * of_b + c.vertex.order * of_c
      if order < @orders[pixel] { continue }

      @orders[pixel] = order
      warp = (a.warp * of_a + b.warp * of_b + c.warp * of_c).to_int_clamped(0, weave_side - 1)
      weft = (a.weft * of_a + b.weft * of_b + c.weft * of_c).to_int_clamped(0, weave_side - 1)
      grain = weave[weft * weave_side + warp] * 170.0
      @pixels[pixel * 4] =
        byte(a.color.red * of_a + b.color.red * of_b + c.color.red * of_c + grain)
      @pixels[pixel * 4 + 1] =
        byte(a.color.green * of_a + b.color.green * of_b + c.color.green * of_c + grain)
      @pixels[pixel * 4 + 2] =
        byte(a.color.blue * of_a + b.color.blue * of_b + c.color.blue * of_c + grain)
      @pixels[pixel * 4 + 3] = 255
    }
  }
}

// The range of pixels that a triangle spans along one axis. Two corners are given from the first.
fn pixels_between(first: F64, second: F64, third: F64, limit: Int) -> (Int, Int) {
  low = first + min(0.0, min(second, third))
  high = first + max(0.0, max(second, third))
  (low.ceil().to_int_clamped(0, limit), (high + 1.0).to_int_clamped(0, limit))
}

// Darkens each pixel that has a higher layer just beside it, which shows the edges of the folds.
fn Raster.cast_shadows(edit self) {
  for y in 6..@height - 2 {
    for x in 6..@width - 2 {
      pixel = y * @width + x
      if @orders[pixel] == bare { continue }

      above = @orders[pixel] + 0.6
      var light = 1.0
      if @orders[pixel - @width - 1] > above { light -= 0.07 }
      if @orders[pixel - 3 * @width - 2] > above { light -= 0.08 }
      if @orders[pixel - 6 * @width - 5] > above { light -= 0.06 }
      if @orders[pixel + 2 * @width + 2] > above { light -= 0.07 }
      if light == 1.0 { continue }

      for part in pixel * 4..pixel * 4 + 3 { @pixels[part] = byte(F64(@pixels[part]) * light) }
    }
  }
}

fn byte(value: F64) -> u8 { u8(value.to_int_clamped(0, 255)) }
