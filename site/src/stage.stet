// The canvas, which draws the workshop and hears the hand.
import browser
import ./canvas/easel { Easel }
import ./picture/camera { stage_for, stage_span }
import ./picture/scene { Hand, Scene }
import ./rules/point { Bounds, Point }
import ./words { picture_description }
import ./workshop

const key_step = 20.0

// This is less than a third of a patch, however close the camera is.
const fine_key_step = 2.0

type Holder = pointer(id: Int) | keys

var scene = Scene(workshop.studio, window.match_media("(prefers-reduced-motion: reduce)").matches)

// What has hold of the cloth. Anything else is ignored until it lets go.
var holder: Holder? = none

// Where the hand has hold of a cloth that's out in the air.
var shakes_at: Point? = none

// The hand that the arrow keys move.
var key_hand = Point {}

pub view Stage() {
  <canvas
    role="application"
    tabindex="0"
    aria-label={picture_description(workshop.phase, workshop.studio.cloth.waterline is not none)}
    aria-describedby="key-help"
    on.mount={await animate(element)}
    on.pointerdown={if event.button == 0 { press(:pointer(event.id), on_stage(event)) }}
    on.pointermove={drag(:pointer(event.id), on_stage(event))}
    on.pointerup={if release(:pointer(event.id)) { workshop.end_stroke() }}
    on.pointercancel={if release(:pointer(event.id)) { workshop.drop_stroke() }}
    on.keydown={press_key(event)}
    on.blur={if release(:keys) { workshop.drop_stroke() }}
  ></canvas>
  <div
    class="key-hand"
    class.closed={@holder == :keys}
    style.left="calc(50% + {@key_hand.x / stage_span * 100.0}cqmin)"
    style.top="calc(50% + {@key_hand.y / stage_span * 100.0}cqmin)"
  ></div>
  <p id="key-help">
    "The arrow keys move the hand, finely with Shift. Space takes hold, and lets go."
  </p>
}

fn press(by: Holder, at: Point) {
  if @holder is not none and @holder != by { return }
  @holder = by
  match workshop.phase {
    :tying => workshop.begin_stroke(on_table(at))
    :soaking => workshop.squeeze()
    :lifted if workshop.is_moving_waterline => workshop.begin_stroke(on_table(at))
    :lifted => workshop.shake_open()
    :opening | :hanging => @shakes_at = at
  }
}

fn drag(by: Holder, to: Point) {
  if @holder != by { return }
  workshop.continue_stroke(on_table(to))
  if @shakes_at is not none { @shakes_at = to }
}

fn on_table(at: Point) -> Point {
  if workshop.phase == :lifted { @scene.to_table(at) } else { @scene.bench.camera.to_table(at) }
}

// Returns false if it was something else that had hold.
fn release(by: Holder) -> ignorable Bool {
  if @holder != by { return false }
  (@holder, @shakes_at) = (none, none)
  true
}

// A drag that leaves the canvas stays at its edge.
fn on_stage(event: PointerEvent) -> Point {
  stage = stage_for(event.width, event.height)
  at = Point { x: event.x, y: event.y } * (stage.width() / max(event.width, 1.0))
  stage.nearest_to(Point { x: stage.left, y: stage.top } + at)
}

fn press_key(event: KeyEvent) {
  step = if event.shift { fine_key_step } else { key_step }
  match event.key {
    "ArrowLeft" => move_key_hand(Point { x: -step })
    "ArrowRight" => move_key_hand(Point { x: step })
    "ArrowUp" => move_key_hand(Point { y: -step })
    "ArrowDown" => move_key_hand(Point { y: step })
    " " | "Enter" => if not event.repeat { open_or_close_key_hand() }
    else => return
  }

  event.prevent_default()
}

fn move_key_hand(step: Point) {
  @key_hand = stage_for(1.0, 1.0).nearest_to(@key_hand + step)
  drag(:keys, @key_hand)
}

fn open_or_close_key_hand() {
  if release(:keys) { return workshop.end_stroke() }
  press(:keys, @key_hand)
}

// The keys keep hold only while there's something to hold, so one press is enough for a squeeze.
task open_empty_key_hand {
  run while @holder == :keys and not workshop.is_stroking and @shakes_at is none

  release(:keys)
}

fn animate(canvas: HTMLCanvasElement) {
  var easel = Easel(canvas.get_context("2d") else return)
  var last_frame = await Window.next_frame()
  loop {
    // A hidden tab gets no frames, so a long gap counts as a short one.
    now = await Window.next_frame()
    seconds = min(now - last_frame, 250.0) / 1000.0
    last_frame = now

    hand = Hand {
      is_stroking: workshop.is_stroking,
      unfinished: workshop.unfinished_move,
      unfinished_waterline: workshop.unfinished_waterline,
      is_steadying: workshop.is_moving_waterline,
      shakes_at: @shakes_at,
    }

    @scene.advance(workshop.studio, hand, seconds)
    workshop.feel_shaking(@scene.vigor())
    easel.show(@scene, workshop.studio)
  }
}
