// The vat, from above. A live one is dark green, with a coppery skin and a blue flower of foam.
import browser
import math { tau }
import ../picture/water { Bubble, Water, bubble_life, ripple_life }
import ../rules/noise { hills, speckle }
import ../rules/point { Bounds, Point }
import ./pen { Pen, fill_bounds, fill_circle, stroke_path, trace_circle, use_glow, use_shadow }

const water_radius = 335.0
const rim_radius = 368.0
const stave_count = 30

pub fn draw_vat(pen: Pen, stage: Bounds, water: Water, seconds: F64) {
  use_glow(pen, rim_radius, 800.0, ["#454a56", "#262a35", "#14161e"])
  fill_bounds(pen, stage)
  draw_rim(pen)

  use_glow(pen, 0.0, water_radius, ["#3c5424", "#2a4626", "#16322c", "#0a1626"])
  trace_circle(pen, Point {}, water_radius)
  pen.fill()
  draw_surface(pen, water, seconds, 1.0 - water.depth)
}

// The water that has closed over the bundle.
pub fn draw_water_above(pen: Pen, water: Water, seconds: F64) {
  fill_circle(pen, Point {}, water_radius, "rgb(70 110 40 / {(0.2 * water.depth).to_fixed(3)})")
  draw_surface(pen, water, seconds, water.depth)
}

pub fn clip_to_water(pen: Pen) {
  trace_circle(pen, Point {}, water_radius)
  pen.clip()
}

fn draw_rim(pen: Pen) {
  pen.save()
  use_shadow(pen, 14.0, "rgb(0 0 0 / 0.6)")
  fill_circle(pen, Point {}, rim_radius + 5.0, "#1d1b20")
  pen.restore()

  pen.line_cap = :butt
  pen.line_width = rim_radius - water_radius
  for stave in 0..stave_count {
    start = tau * F64(stave) / F64(stave_count)
    pen.begin_path()
    pen.arc(0, 0, (rim_radius + water_radius) / 2.0, start, start + tau / F64(stave_count) - 0.006)
    pen.stroke_style = "hsl(28 30% {(37.0 + 5.0 * speckle(stave, 0, 51)).to_fixed(1)}%)"
    pen.stroke()
  }

  // Years of dye have stained the wood from the inside.
  use_glow(pen, water_radius, rim_radius, [
    "rgb(16 26 66 / 0.95)",
    "rgb(24 40 92 / 0.45)",
    "rgb(24 40 92 / 0)",
  ])
  trace_circle(pen, Point {}, rim_radius)
  pen.fill()
}

fn draw_surface(pen: Pen, water: Water, seconds: F64, opacity: F64) {
  if opacity == 0.0 { return }

  pen.save()
  pen.global_alpha = pen.global_alpha * opacity
  clip_to_water(pen)
  draw_skin(pen, seconds)
  for ripple in water.ripples {
    left = 1.0 - ripple.age / ripple_life
    trace_circle(pen, ripple.at, ripple.age * ripple.speed)
    pen.line_width = 1.0 + ripple.speed * 0.02 * left
    pen.stroke_style = "rgb(215 235 190 / {(0.4 * left * left).to_fixed(3)})"
    pen.stroke()
  }

  draw_flower(pen, seconds)
  for bubble in water.bubbles { draw_bubble(pen, bubble) }
  pen.restore()
}

fn draw_skin(pen: Pen, seconds: F64) {
  for streak in 0..26 {
    start = tau * speckle(streak, 0, 52) + seconds * 0.05 * (1.3 + speckle(streak, 1, 52))
    radius = 255.0 + 70.0 * speckle(streak, 2, 52)
    points = List.filled_by(16, step => {
      angle = start + F64(step) * 0.05
      Point.toward(angle) * (radius + 22.0 * hills(angle * 2.5, radius / 60.0 + seconds * 0.1, 53))
    })

    // Faint strokes that get shorter and wider add up to one with soft ends.
    color = if streak % 3 == 0 { "rgb(130 110 200 / 0.04)" } else { "rgb(215 135 80 / 0.04)" }
    width = 4.0 + 3.0 * speckle(streak, 3, 52)
    for trim in 0..4 {
      stroke_path(pen, points[trim * 2..16 - trim * 2], width * F64(trim + 1), color)
    }
  }
}

fn draw_flower(pen: Pen, seconds: F64) {
  heart = Point.toward(-0.75 + 0.06 * (seconds * 0.3).sin()) * 288.0
  for i in reverse 0..90 {
    // Each bubble is a golden angle on from the last, as a sunflower's seeds are.
    at = heart + Point.toward(F64(i) * 2.4) * (F64(i).sqrt() * (5.6 + 1.6 * speckle(i, 0, 54)))
    radius = (9.5 - F64(i) * 0.06) * (1.0 + 0.45 * speckle(i, 1, 54))
    fill_circle(pen, at, radius, "#131b48")
    fill_circle(pen, at, radius * 0.82, if i % 4 == 0 { "#4a4490" } else { "#283c86" })
    fill_circle(
      pen,
      at - Point { x: 0.3, y: 0.3 } * radius,
      radius * 0.22,
      "rgb(240 200 190 / 0.7)",
    )
  }
}

fn draw_bubble(pen: Pen, bubble: Bubble) {
  left = min(3.0 * (1.0 - bubble.age / bubble_life), 1.0)
  fill_circle(pen, bubble.at, bubble.radius, "rgb(190 220 170 / {(0.2 * left).to_fixed(3)})")
  pen.line_width = 1.3
  pen.stroke_style = "rgb(235 250 220 / {(0.75 * left).to_fixed(3)})"
  pen.stroke()
  glint = bubble.at - Point { x: 0.35, y: 0.35 } * bubble.radius
  fill_circle(pen, glint, bubble.radius * 0.22, "rgb(255 255 255 / {(0.8 * left).to_fixed(3)})")
}
