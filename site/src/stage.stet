// The canvas, which draws the workshop and hears the hand.
import browser
import ./canvas/fabric { Fabric, draw_bindings }
import ./canvas/pen { Pen }
import ./canvas/workbench { draw_table }
import ./picture/bench { Bench }
import ./picture/camera { stage_for }
import ./workshop

var bench = Bench(workshop.cloth.bundle)

pub view Stage() {
  <canvas role="img" aria-label="The cloth" on.mount={await animate(element)}></canvas>
}

fn animate(canvas: HTMLCanvasElement) {
  pen = canvas.get_context("2d") else return
  fabric = Fabric()
  var last_frame = await Window.next_frame()
  loop {
    now = await Window.next_frame()
    seconds = min(now - last_frame, 250.0) / 1000.0
    last_frame = now
    has_moved = @bench.advance(workshop.cloth.bundle, none, false, seconds)
    if fit(canvas) or has_moved { draw(pen, fabric) }
  }
}

// Gives the canvas a pixel for each of the screen's. Returns true if that wiped it.
fn fit(canvas: HTMLCanvasElement) -> Bool {
  ratio = min(window.device_pixel_ratio, 2.0)
  width = (F64(canvas.client_width) * ratio).to_int_clamped(1, 8192)
  height = (F64(canvas.client_height) * ratio).to_int_clamped(1, 8192)
  if canvas.width == width and canvas.height == height { return false }
  canvas.width = width
  canvas.height = height
  true
}

fn draw(pen: Pen, fabric: Fabric) {
  stage = stage_for(F64(pen.canvas.width), F64(pen.canvas.height))
  scale = F64(pen.canvas.width) / stage.width()
  pen.set_transform(scale, 0, 0, scale, -stage.left * scale, -stage.top * scale)
  draw_table(pen, stage)
  fabric.draw(
    pen,
    stage,
    @bench.camera.view_of(@bench.pose()),
    workshop.cloth.dyes,
    "rgb(15 8 4 / 0.6)",
  )
  draw_bindings(pen, @bench.bindings, @bench.camera)
}
