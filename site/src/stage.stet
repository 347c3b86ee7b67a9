// The canvas, which draws the workshop and hears the hand.
import browser
import ./canvas/easel { Easel }
import ./picture/camera { stage_for }
import ./picture/scene { Hand, Scene }
import ./rules/point { Point }
import ./workshop

var scene = Scene(workshop.studio, window.match_media("(prefers-reduced-motion: reduce)").matches)

// The pointer that has hold of the cloth. Any other is ignored until it lets go.
var holder: Int? = none

// Where the hand has hold of a cloth that's out in the air.
var shakes_at: Point? = none

pub view Stage() {
  <canvas
    role="img"
    aria-label="The cloth"
    on.mount={await animate(element)}
    on.pointerdown={press(event)}
    on.pointermove={if @holder == event.id { drag(event) }}
    on.pointerup={if release(event) { workshop.end_stroke() }}
    on.pointercancel={if release(event) { workshop.let_go() }}
  ></canvas>
}

fn press(event: PointerEvent) {
  if event.button != 0 or (@holder is not none and @holder != event.id) { return }
  @holder = event.id
  match workshop.phase {
    :tying => workshop.begin_stroke(on_table(event))
    :soaking => workshop.squeeze()
    :lifted => workshop.shake_open()
    :opening | :hanging => @shakes_at = on_stage(event)
  }
}

fn drag(event: PointerEvent) {
  workshop.continue_stroke(on_table(event))
  if @shakes_at is not none { @shakes_at = on_stage(event) }
}

// Returns false if this pointer didn't have hold.
fn release(event: PointerEvent) -> Bool {
  if @holder != event.id { return false }
  (@holder, @shakes_at) = (none, none)
  true
}

fn on_table(event: PointerEvent) -> Point { @scene.bench.camera.to_table(on_stage(event)) }

// A drag that leaves the canvas stays at its edge.
fn on_stage(event: PointerEvent) -> Point {
  stage = stage_for(event.width, event.height)
  Point {
    x: stage.left + stage.width() * (event.x / max(event.width, 1.0)).clamp(0.0, 1.0),
    y: stage.top + stage.height() * (event.y / max(event.height, 1.0)).clamp(0.0, 1.0),
  }
}

fn animate(canvas: HTMLCanvasElement) {
  var easel = Easel(canvas.get_context("2d") else return)
  var last_frame = await Window.next_frame()
  loop {
    // A hidden tab gets no frames, so a long gap counts as a short one.
    now = await Window.next_frame()
    seconds = min(now - last_frame, 250.0) / 1000.0
    last_frame = now

    hand = Hand {
      is_tying: workshop.is_stroking,
      unfinished: workshop.unfinished_move,
      shakes_at: @shakes_at,
    }

    @scene.advance(workshop.studio, hand, seconds)
    workshop.feel_shaking(@scene.vigor())
    easel.show(@scene, workshop.studio)
  }
}
