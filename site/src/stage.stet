// The canvas, which draws the workshop and hears the hand.
import browser
import ./canvas/fabric { Fabric, draw_bindings }
import ./canvas/pen { Pen }
import ./canvas/workbench { draw_table }
import ./picture/bench { Bench }
import ./picture/camera { stage_for }
import ./rules/point { Point }
import ./workshop

var bench = Bench(workshop.cloth.bundle)

// The pointer that has hold of the cloth. Any other is ignored until it lets go.
var holder: Int? = none

pub view Stage() {
  <canvas
    role="img"
    aria-label="The cloth"
    on.mount={await animate(element)}
    on.pointerdown={press(event)}
    on.pointermove={if @holder == event.id { workshop.continue_stroke(on_table(event)) }}
    on.pointerup={if release(event) { workshop.end_stroke() }}
    on.pointercancel={if release(event) { workshop.let_go() }}
  ></canvas>
}

fn press(event: PointerEvent) {
  if event.button != 0 or (@holder is not none and @holder != event.id) { return }
  @holder = event.id
  workshop.begin_stroke(on_table(event))
}

// Returns false if this pointer didn't have hold.
fn release(event: PointerEvent) -> Bool {
  if @holder != event.id { return false }
  @holder = none
  true
}

fn on_table(event: PointerEvent) -> Point { @bench.camera.to_table(on_stage(event)) }

// A drag that leaves the canvas stays at its edge.
fn on_stage(event: PointerEvent) -> Point {
  stage = stage_for(event.width, event.height)
  Point {
    x: stage.left + stage.width() * (event.x / max(event.width, 1.0)).clamp(0.0, 1.0),
    y: stage.top + stage.height() * (event.y / max(event.height, 1.0)).clamp(0.0, 1.0),
  }
}

fn animate(canvas: HTMLCanvasElement) {
  pen = canvas.get_context("2d") else return
  var fabric = Fabric()
  var last_frame = await Window.next_frame()
  loop {
    now = await Window.next_frame()
    seconds = min(now - last_frame, 250.0) / 1000.0
    last_frame = now
    has_moved =
      @bench.advance(workshop.cloth.bundle, workshop.unfinished_move, workshop.is_stroking, seconds)
    if fit(canvas) or has_moved { draw(pen, edit fabric) }
  }
}

// Gives the canvas a pixel for each of the screen's. Returns true if that wiped it.
fn fit(canvas: HTMLCanvasElement) -> Bool {
  ratio = min(window.device_pixel_ratio, 2.0)
  width = (F64(canvas.client_width) * ratio).to_int_clamped(1, 8192)
  height = (F64(canvas.client_height) * ratio).to_int_clamped(1, 8192)
  if canvas.width == width and canvas.height == height { return false }
  canvas.width = width
  canvas.height = height
  true
}

fn draw(pen: Pen, edit fabric: Fabric) {
  stage = stage_for(F64(pen.canvas.width), F64(pen.canvas.height))
  scale = F64(pen.canvas.width) / stage.width()
  pen.set_transform(scale, 0, 0, scale, -stage.left * scale, -stage.top * scale)
  draw_table(pen, stage)
  fabric.draw(
    pen,
    stage,
    @bench.camera.view_of(@bench.pose()),
    workshop.cloth.dyes,
    "rgb(15 8 4 / 0.6)",
  )
  draw_bindings(pen, @bench.bindings, @bench.camera)
}
