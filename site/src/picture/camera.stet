// The stage's own measure has 0 at its center, and is the same on any screen.
import ../rules/noise { mix }
import ../rules/point { Bounds, Point }
import ./mesh { Vertex }

// The length of the stage's shorter side.
pub const stage_span = 760.0

const most_zoom = 7.0

// The stage on a canvas of this size.
pub fn stage_for(width: F64, height: F64) -> Bounds {
  half = Point { x: width, y: height } * (stage_span / 2.0 / max(min(width, height), 1.0))
  Bounds { left: -half.x, top: -half.y, right: half.x, bottom: half.y }
}

// Which part of the table is on the stage, and how large a patch is there.
pub data Camera { center: Point, zoom: F64 }

pub fn Camera.framing(bounds: Bounds) -> Camera {
  zoom = 520.0 / max(bounds.width(), bounds.height())
  Camera { center: bounds.center(), zoom: min(zoom, most_zoom) }
}

pub fn Camera.drift_toward(edit self, goal: Camera, seconds: F64) {
  if @center.distance_to(goal.center) < 0.02 and (@zoom - goal.zoom).abs() < 0.002 {
    self = goal
    return
  }

  part = 1.0 - (-6.0 * seconds).exp()
  self = Camera {
    center: @center + (goal.center - @center) * part,
    zoom: mix(@zoom, goal.zoom, part),
  }
}

pub fn Camera.to_stage(self, on_table: Point) -> Point { (on_table - @center) * @zoom }
pub fn Camera.to_table(self, on_stage: Point) -> Point { @center + on_stage / @zoom }

pub fn Camera.view_of(self, pose: [Vertex]) -> List<Vertex> {
  pose.map(vertex => {
    at = @to_stage(vertex.at())
    Vertex { x: at.x, y: at.y, height: vertex.height * @zoom, order: vertex.order }
  })
}
