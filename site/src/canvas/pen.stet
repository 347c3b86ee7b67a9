// Short ways to draw the shapes that all the scenes use.
import browser
import math { tau }
import ../rules/point { Bounds, Point }

pub type Pen = CanvasRenderingContext2D

pub fn fill_bounds(pen: Pen, bounds: Bounds) {
  pen.fill_rect(bounds.left, bounds.top, bounds.width(), bounds.height())
}

pub fn trace_circle(pen: Pen, center: Point, radius: F64) {
  pen.begin_path()
  pen.arc(center.x, center.y, radius, 0, tau)
}

pub fn fill_circle(pen: Pen, center: Point, radius: F64, color: Str) {
  trace_circle(pen, center, radius)
  pen.fill_style = color
  pen.fill()
}

pub fn trace_path(pen: Pen, points: [Point]) {
  pen.begin_path()
  for point in points { pen.line_to(point.x, point.y) }
}

pub fn stroke_path(pen: Pen, points: [Point], width: F64, color: Str) {
  trace_path(pen, points)
  pen.line_cap = :round
  pen.line_width = width
  pen.stroke_style = color
  pen.stroke()
}

// Fills with a color that changes outward from the stage's center.
pub fn use_glow(pen: Pen, inner: F64, outer: F64, colors: [Str]) {
  glow = pen.create_radial_gradient(0, 0, inner, 0, 0, outer)
  for i, color in colors { glow.add_color_stop(F64(i) / F64(colors.size - 1), color) }
  pen.fill_style = glow
}

// A shadow is measured in the canvas's pixels, so this scales it to match what casts it.
pub fn use_shadow(pen: Pen, distance: F64, color: Str) {
  pixels = distance * pen.get_transform().a
  pen.shadow_color = color
  pen.shadow_blur = pixels * 2.0
  pen.shadow_offset_x = pixels * 0.6
  pen.shadow_offset_y = pixels
}

// A pen for a canvas that isn't on the page.
pub fn spare_pen() -> Pen {
  document.create_element("canvas").get_context("2d") else panic("a new canvas has a 2D context")
}

// Makes the pen's canvas the size of a picture, and puts the picture on it.
pub fn put_pixels(pen: Pen, pixels: [u8], width: Int, height: Int) {
  pen.canvas.width = width
  pen.canvas.height = height
  pen.put_image_data(ImageData(Uint8ClampedArray(pixels), width, sh: height), 0, 0)
}
