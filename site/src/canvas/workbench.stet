// The wooden table that the cloth is tied on.
import browser
import ../rules/noise { hills, speckle }
import ../rules/point { Bounds, Point }
import ./pen { Pen, fill_bounds, stroke_path, use_glow }

const plank_width = 170.0

pub fn draw_table(pen: Pen, stage: Bounds) {
  first = (stage.top / plank_width).floor().to_int_clamped()
  last = (stage.bottom / plank_width).floor().to_int_clamped()
  for plank in first..=last { draw_plank(pen, stage, plank) }

  // A lamp hangs over the middle.
  use_glow(pen, 120.0, 720.0, [
    "rgb(255 214 160 / 0.12)",
    "rgb(30 18 12 / 0.1)",
    "rgb(14 10 16 / 0.55)",
  ])
  fill_bounds(pen, stage)
}

fn draw_plank(pen: Pen, stage: Bounds, plank: Int) {
  top = F64(plank) * plank_width
  pen.fill_style = "hsl(26 33% {(30.0 + 2.5 * speckle(plank, 0, 21)).to_fixed(1)}%)"
  fill_bounds(pen, Bounds { ..stage, top, bottom: top + plank_width + 1.0 })

  steps = (stage.width() / 30.0).to_int_clamped() + 2
  for line in 1..26 {
    y = top + F64(line) * plank_width / 26.0
    grain = List.filled_by(steps, step => {
      x = stage.left + F64(step) * 30.0
      Point { x, y: y + 9.0 * hills(x / 240.0, y / 45.0, plank) }
    })

    strength = speckle(plank, line, 22)
    stroke_path(
      pen,
      grain,
      1.6 + strength,
      "rgb(40 22 10 / {(0.13 + 0.09 * strength).to_fixed(2)})",
    )
  }

  pen.fill_style = "rgb(24 14 8 / 0.7)"
  fill_bounds(pen, Bounds { ..stage, top, bottom: top + 2.5 })
}
