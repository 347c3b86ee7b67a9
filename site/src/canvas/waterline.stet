// Draws the waterline, and the water that it stands for. The lines here are measured on the stage.
import browser
import ../rules/point { Point }
import ../rules/waterline { Waterline }
import ./pen { Pen, stroke_path, trace_path }
import ./vat { clip_to_water }

// This is further than any stage reaches.
const far = 20_000.0

// The ends of a line that's parallel to the waterline, and this far past it.
fn ends_of(line: Waterline, past: F64) -> List<Point> {
  (middle, along) = (line.to + line.upward() * past, line.upward().quarter_turned())
  [middle - along * far, middle + along * far]
}

// Outlines all that's between the waterline and a line that's this far past it.
fn trace_strip(pen: Pen, line: Waterline, past: F64) {
  trace_path(pen, ends_of(line, 0.0) + ends_of(line, past).reversed())
}

// Tints what would go under, as strongly as it would be dyed. Dashes show where that's full.
pub fn draw_fade(pen: Pen, line: Waterline) {
  fade = pen.create_linear_gradient(line.to.x, line.to.y, line.from.x, line.from.y)
  fade.add_color_stop(0, "rgb(40 140 150 / 0.06)")
  fade.add_color_stop(1, "rgb(40 140 150 / 0.55)")
  pen.fill_style = fade
  trace_strip(pen, line, -far)
  pen.fill()

  pen.save()
  pen.set_line_dash([7.0, 9.0])
  stroke_path(pen, ends_of(line, -line.from.distance_to(line.to)), 1.5, "rgb(230 250 245 / 0.8)")
  pen.restore()
}

// It has a dark edge and a light core, so it shows on white cloth and on blue.
pub fn draw_waterline(pen: Pen, line: Waterline) {
  stroke_path(pen, ends_of(line, 0.0), 5.0, "#12505c")
  stroke_path(pen, ends_of(line, 0.0), 2.0, "#bff3ee")
}

// The cloth that's under is seen through murky water, right up to the line.
pub fn draw_murk(pen: Pen, line: Waterline) {
  pen.save()
  clip_to_water(pen)
  trace_strip(pen, line, -far)
  pen.fill_style = "rgb(36 76 44 / 0.36)"
  pen.fill()
  draw_waterline(pen, line)
  pen.restore()
}

pub fn clip_above(pen: Pen, line: Waterline) {
  trace_strip(pen, line, far)
  pen.clip()
}
