// Works out which part of the cloth shows at each pixel. A 2D canvas has no way to draw thirty
// thousand shaded triangles that hide each other, at least not in one frame.
import ../rules/grid { patch_at, side }
import ../rules/point { Bounds }
import ./mesh { Vertex }

// The order of a pixel that has no cloth.
pub const bare = -1e30

// A part of the stage. For each pixel, it has the order of the topmost cloth there, and the row and
// column of the weave, with their fractions.
pub type Raster {
  pub readonly left: Int = 0,
  pub readonly top: Int = 0,
  pub readonly width: Int = 0,
  pub readonly height: Int = 0,
  pub readonly orders: List<F64> = [],
  pub readonly rows: List<F64> = [],
  pub readonly columns: List<F64> = [],
}

// A corner of a triangle, in the raster's own pixels.
type Corner { x: F64, y: F64, order: F64, row: F64, column: F64 }
Corner is vector

pub fn Raster.new() -> Raster { Raster {} }

// A triangle spans `stride` patches each way.
pub fn Raster.of(mesh: [Vertex], area: Bounds, stride: Int) -> Raster {
  var raster = Raster.bare_around(area)
  raster.draw(mesh, stride)
  raster
}

fn Raster.draw(edit self, mesh: [Vertex], stride: Int) {
  lines = List.filled_by((side - 1).ceil_div(stride) + 1, i => min(i * stride, side - 1))
  var upper = @corners_in(0, lines, mesh)
  for row in lines[1..] {
    lower = @corners_in(row, lines, mesh)
    for column in 1..lines.size {
      (a, b, c, d) = (upper[column - 1], upper[column], lower[column - 1], lower[column])
      if @hides(a) and @hides(b) and @hides(c) and @hides(d) and @hides((a + d) / 2.0) { continue }
      @fill(a, b, c)
      @fill(b, d, c)
    }

    upper = lower
  }
}

// There's a pixel to spare on each side of the area.
fn Raster.bare_around(area: Bounds) -> Raster {
  (width, height) = (area.width().to_int_clamped(0) + 4, area.height().to_int_clamped(0) + 4)
  Raster {
    left: area.left.floor().to_int_clamped() - 1,
    top: area.top.floor().to_int_clamped() - 1,
    width,
    height,
    orders: List.filled(width * height, bare),
    rows: List.filled(width * height, 0.0),
    columns: List.filled(width * height, 0.0),
  }
}

fn Raster.corners_in(self, row: Int, columns: [Int], mesh: [Vertex]) -> List<Corner> {
  columns.map(column => {
    vertex = mesh[patch_at(row, column)]
    (x, y) = (vertex.x - F64(@left), vertex.y - F64(@top))
    Corner { x, y, order: vertex.order, row: F64(row), column: F64(column) }
  })
}

// Most of a wad is buried. A square whose corners and middle are well covered is taken to be
// hidden.
fn Raster.hides(self, corner: Corner) -> Bool {
  pixel = pixel_from(corner.y, @height - 1) * @width + pixel_from(corner.x, @width - 1)
  @orders[pixel] > corner.order + 1.0
}

fn Raster.fill(edit self, a: Corner, b: Corner, c: Corner) {
  if b.y < a.y { return @fill(b, a, c) }
  if c.y < b.y { return @fill(a, c, b) }

  // The corners now run from top to bottom.
  (to_b, to_c) = (b - a, c - a)
  area = to_b.x * to_c.y - to_b.y * to_c.x
  if area.abs() < 1e-6 { return }

  // This is how everything changes from one pixel to the next on its right, and to the next below.
  across = (to_b * to_c.y - to_c * to_b.y) / area
  down = (to_c * to_b.x - to_b * to_c.x) / area
  for y in pixel_from(a.y, @height)..pixel_from(c.y, @height) {
    long_edge = x_between(a, c, F64(y))
    short_edge = if F64(y) < b.y { x_between(a, b, F64(y)) } else { x_between(b, c, F64(y)) }
    first = pixel_from(min(long_edge, short_edge), @width)
    end = pixel_from(max(long_edge, short_edge), @width)
    dy = F64(y) - a.y
    for x in first..end {
      (pixel, dx) = (y * @width + x, F64(x) - a.x)
      order = a.order + across.order * dx + down.order * dy
      if order < @orders[pixel] { continue }
      @orders[pixel] = order
      @rows[pixel] = a.row + across.row * dx + down.row * dy
      @columns[pixel] = a.column + across.column * dx + down.column * dy
    }
  }
}

// Two triangles that share an edge get the very same answer here, so no gap opens between them.
fn x_between(top: Corner, bottom: Corner, y: F64) -> F64 {
  top.x + (bottom.x - top.x) * (y - top.y) / (bottom.y - top.y)
}

fn pixel_from(position: F64, limit: Int) -> Int { position.ceil().to_int_clamped(0, limit) }
