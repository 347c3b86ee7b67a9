// The cloth is a square of patches. Every list about it has one item for each patch, row by row, so
// a patch keeps its index however the cloth is folded. Lengths are measured in patches.
import ./point { Point }

pub const side = 128
pub const patch_count = side * side

pub fn patch_at(row: Int, column: Int) -> Int { row * side + column }

// Where a patch lies when the cloth is flat.
pub fn home_of(patch: Int) -> Point { Point { x: F64(patch % side), y: F64(patch / side) } }

// Whether two patches share an edge in the weave.
pub spec fn are_neighbors(a: Int, b: Int) -> Bool {
  (a / side - b / side).abs() + (a % side - b % side).abs() == 1
}

pub fn neighbors_of(patch: Int) -> List<Int> {
  proved require 0 <= patch < patch_count
  claim every other in result { 0 <= other < patch_count and are_neighbors(patch, other) }
  claim every other in 0..patch_count {
    if are_neighbors(patch, other) { result.has(other) }
  }

  var neighbors = List<Int>()
  if patch >= side { neighbors.push(patch - side) }
  if patch % side > 0 { neighbors.push(patch - 1) }
  if patch % side < side - 1 { neighbors.push(patch + 1) }
  if patch < patch_count - side { neighbors.push(patch + side) }
  neighbors
}

expect neighbors_of(0) == [1, 128]
expect neighbors_of(255) == [127, 254, 383]
expect neighbors_of(129) == [1, 128, 130, 257]
