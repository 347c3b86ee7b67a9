import ../rules/grid { home_of, patch_count }
import ../rules/point { Bounds }
import ./mesh { Vertex }

type Picture { raster: Raster, pixels: List<u8> }

fn painted(place: fn(F64, F64) -> Vertex, stride: Int = 1) -> Picture {
  mesh = List.filled_by(patch_count, patch => place(home_of(patch).x, home_of(patch).y))
  colors = List.filled_by(patch_count, patch => {
    Color { red: home_of(patch).x * 2.0 + 0.5, green: home_of(patch).y * 2.0 + 0.5, blue: 9.5 }
  })

  raster = Raster.of(mesh, Bounds { left: -4.0, top: -4.0, right: 260.0, bottom: 260.0 }, stride)
  Picture { pixels: shaded(raster, colors, List.filled(weave_side * weave_side, 0.0)), raster }
}

fn Picture.at(self, x: Int, y: Int) -> List<u8> {
  pixel = (y - @raster.top) * @raster.width + x - @raster.left
  @pixels[pixel * 4..pixel * 4 + 4]
}

test "a flat cloth is painted with no gaps, and its colors blend between patches" {
  picture = painted((x, y) => Vertex { x: x * 2.0, y: y * 2.0 }, stride: each(1, 3))
  for y in 1..253 {
    for x in 1..253 { expect picture.at(x, y) == [u8(x), u8(y), 9, 255] }
  }

  expect picture.at(0, 9) == [0, 9, 9, 155] and picture.at(253, 9) == [253, 9, 9, 155]
  expect picture.at(-1, 9) == [0, 0, 0, 0] and picture.at(255, 9) == [0, 0, 0, 0]
}

test "the higher layer shows, whichever is painted first" {
  right_on_top = painted((x, y) => Vertex { x: (x - 64.0).abs(), y, order: (x - 64.0).sign() })
  left_on_top = painted((x, y) => Vertex { x: (x - 64.0).abs(), y, order: (64.0 - x).sign() })
  expect right_on_top.at(30, 50) == [188, 100, 9, 255]
  expect left_on_top.at(30, 50) == [68, 100, 9, 255]
}

test "cloth that's off the edge is left out" {
  expect painted((x, y) => Vertex { x: x * 9.0 - 500.0, y: y * 9.0 - 500.0 }).at(-4, 260)[3] == 255
}
