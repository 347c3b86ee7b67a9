// The cloth as a surface, with a vertex for each patch.
import ../rules/grid { patch_count, side }
import ../rules/point { Bounds, Point }

// `height` gives the surface its shading, and `order` says what hides what. They differ because
// the layers of a pile are smoothed into one hill, but mustn't show through each other.
pub data Vertex { x: F64 = 0.0, y: F64 = 0.0, height: F64 = 0.0, order: F64 = 0.0 }
pub Vertex is vector

pub fn Vertex.at(self) -> Point { Point { x: @x, y: @y } }

pub fn bounds_of(mesh: [Vertex]) -> Bounds {
  var bounds = Bounds.at(mesh[0].at())
  for vertex in mesh { bounds.include(vertex.at()) }
  bounds
}

// How brightly each vertex is lit from the upper left. Level cloth has a brightness of 1.
pub fn brightness_of(mesh: [Vertex]) -> List<F64> {
  smoothed(List.filled_by(patch_count, patch => {
    (left, right, above, below) = around(patch)
    brightness(mesh[right] - mesh[left], mesh[below] - mesh[above])
  }))
}

fn brightness(across: Vertex, down: Vertex) -> F64 {
  x = across.y * down.height - across.height * down.y
  y = across.height * down.x - across.x * down.height
  z = across.x * down.y - across.y * down.x

  // The side that's lit is whichever faces the eye.
  length = (x * x + y * y + z * z + 1e-9).sqrt() * if z < 0.0 { -1.0 } else { 1.0 }
  light = 0.68 + (0.32 * z - 0.24 * x - 0.2 * y) / length

  // Cotton has no shine, so a slope that faces the light is only a little brighter.
  if light > 1.0 { 1.0 + 0.3 * (light - 1.0) } else { light }
}

// Blends each patch's value with its neighbors'.
pub fn smoothed(values: [F64]) -> List<F64> {
  List.filled_by(patch_count, patch => {
    (left, right, above, below) = around(patch)
    (values[patch] + values[left] + values[right] + values[above] + values[below]) / 5.0
  })
}

// At a hem, a patch stands in for its own missing neighbor.
fn around(patch: Int) -> (Int, Int, Int, Int) {
  (
    if patch % side > 0 { patch - 1 } else { patch },
    if patch % side < side - 1 { patch + 1 } else { patch },
    if patch >= side { patch - side } else { patch },
    if patch < patch_count - side { patch + side } else { patch },
  )
}
