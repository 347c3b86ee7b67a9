// The drying yard, with its line, its pegs and the drops that fall there.
import browser
import math { pi }
import ../picture/drips { Drop }
import ../picture/flap { line_height, peg_places }
import ../rules/noise { hills, speckle }
import ../rules/point { Bounds, Point }
import ./pen { Pen, fill_bounds, fill_circle, stroke_path, trace_path, use_shadow }

// The sky is the warm one of late afternoon, so that both white and blue stand out against it.
pub fn draw_yard(pen: Pen, stage: Bounds, seconds: F64) {
  sky = pen.create_linear_gradient(0, -380, 0, 260)
  sky.add_color_stop(0, "#d9a983")
  sky.add_color_stop(0.55, "#eec79a")
  sky.add_color_stop(1, "#f6e0b4")
  pen.fill_style = sky
  fill_bounds(pen, stage)
  fill_circle(pen, Point { x: 325.0, y: 70.0 }, 92.0, "rgb(255 244 214 / 0.3)")
  fill_circle(pen, Point { x: 325.0, y: 70.0 }, 48.0, "#fff3d6")

  for i, color in ["#c9b59c", "#a5a489", "#7d8c6c"] { draw_ridge(pen, stage, i, color) }
  draw_grass(pen, stage, seconds)
  draw_line(pen, stage)
}

fn draw_ridge(pen: Pen, stage: Bounds, ridge: Int, color: Str) {
  crest = List.filled_by((stage.width() / 16.0).to_int_clamped() + 2, step => {
    x = stage.left + F64(step) * 16.0
    rise = 42.0 * hills(x / 260.0, 0.0, 70 + ridge) + 8.0 * hills(x / 70.0, 1.0, 70 + ridge)
    Point { x, y: 150.0 + 70.0 * F64(ridge) + rise * (1.0 - 0.3 * F64(ridge)) }
  })

  trace_path(pen, crest)
  pen.line_to(stage.right + 32.0, stage.bottom)
  pen.line_to(stage.left, stage.bottom)
  pen.fill_style = color
  pen.fill()
}

fn draw_grass(pen: Pen, stage: Bounds, seconds: F64) {
  pen.begin_path()
  for blade in (stage.left / 6.0).to_int_clamped() - 4..(stage.right / 6.0).to_int_clamped() + 4 {
    x = F64(blade) * 6.0
    height = 52.0 + 26.0 * speckle(blade, 0, 73)
    lean = 12.0 * speckle(blade, 1, 73) + 14.0 * hills(x / 190.0 - seconds * 0.9, 0.0, 74)
    pen.move_to(x - 4.0, stage.bottom)
    pen.quadratic_curve_to(x - 2.0, stage.bottom - height * 0.6, x + lean, stage.bottom - height)
    pen.quadratic_curve_to(x + 2.0, stage.bottom - height * 0.5, x + 4.0, stage.bottom)
  }

  pen.fill_style = "#556b4b"
  pen.fill()
}

// The line sags under the cloth.
fn draw_line(pen: Pen, stage: Bounds) {
  rise = (stage.right - 250.0) * 0.09
  left = Point { x: stage.left, y: line_height - rise }
  stroke_path(pen, [left] + peg_places() + [Point { ..left, x: stage.right }], 3.0, "#6b4f35")
}

pub fn draw_pegs(pen: Pen) {
  pen.save()
  use_shadow(pen, 1.5, "rgb(40 20 0 / 0.4)")
  for place in peg_places() {
    x = place.x * 0.98
    pen.begin_path()
    pen.round_rect(x - 6.0, place.y - 24.0, 12, 48, 3)
    pen.fill_style = "#b07f48"
    pen.fill()
    pen.fill_style = "#5d5a58"
    pen.fill_rect(x - 7.0, place.y - 3.0, 14, 4)
  }

  pen.restore()
}

// A falling drop trails a tail.
pub fn draw_drops(pen: Pen, drops: [Drop]) {
  for drop in drops {
    heading = drop.velocity.angle()
    tail =
      drop.at - drop.velocity.direction() * (drop.radius * 2.0 + drop.velocity.length() * 0.016)
    pen.begin_path()
    pen.arc(drop.at.x, drop.at.y, drop.radius, heading - pi / 2.0, heading + pi / 2.0)
    pen.line_to(tail.x, tail.y)
    pen.fill_style = drop.color.css(opacity: 0.9)
    pen.fill()
  }
}
