// Draws the cords and the wooden blocks.
import browser
import ../picture/camera { Camera }
import ../picture/pose { cinch }
import ../rules/bindings { Band, Binding, Block, band_width, string_width }
import ../rules/point { Point }
import ./pen { Pen, stroke_path, trace_circle, trace_path, use_shadow }

pub fn draw_bindings(pen: Pen, bindings: [Binding], camera: Camera) {
  for binding in bindings {
    match binding {
      :band(band) => draw_band(pen, band, camera)
      :block(block) => draw_block(pen, block, camera)
    }
  }
}

fn draw_band(pen: Pen, band: Band, camera: Camera) {
  ends = [band.from, band.to].map(end => camera.to_stage(end + cinch(band, end)))
  width = camera.zoom * if band.is_tight { band_width } else { string_width }
  (dark, light) = if band.is_tight { ("#a8392a", "#d65f45") } else { ("#94733f", "#d2b078") }
  pen.save()
  use_shadow(pen, 2.5, "rgb(20 10 0 / 0.55)")
  stroke_path(pen, ends, width, dark)
  pen.restore()

  // These are the twists of the cord.
  along = (ends[1] - ends[0]).direction()
  slant = (along + along.quarter_turned()) * (width * 0.26)
  for twist in 0..=(ends[0].distance_to(ends[1]) / (width * 0.62)).to_int_clamped() {
    middle = ends[0] + along * (F64(twist) * width * 0.62)
    stroke_path(pen, [middle - slant, middle + slant], width * 0.3, light)
  }
}

fn draw_block(pen: Pen, block: Block, camera: Camera) {
  center = camera.to_stage(block.center)
  radius = center.distance_to(camera.to_stage(block.corner))
  if block.shape == :round {
    trace_circle(pen, center, radius)
  } else {
    trace_path(pen, block.outline().map(corner => camera.to_stage(corner)))
    pen.close_path()
  }

  pen.save()
  use_shadow(pen, 5.0, "rgb(20 10 0 / 0.55)")
  pen.fill_style = "#dbb27c"
  pen.fill()
  pen.restore()

  pen.save()
  pen.clip()
  pen.line_width = 7
  pen.stroke_style = "#b98b54"
  pen.stroke()
  draw_growth_rings(pen, center, radius)
  pen.restore()
}

fn draw_growth_rings(pen: Pen, center: Point, radius: F64) {
  heart = center + Point { x: -1.6, y: 0.7 } * radius
  pen.stroke_style = "rgb(140 90 40 / 0.22)"
  for ring in 5..22 {
    trace_circle(pen, heart, radius * F64(ring) / 8.0)
    pen.line_width = 1 + ring % 3
    pen.stroke()
  }
}
