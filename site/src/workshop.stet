// The cloth that's out, and what a person can do to it. shelving.stet keeps its copy on the shelf.
import router
import widgets/dialog
import ./rules/cloth { Cloth }
import ./rules/point { Point }
import ./rules/samples { Sample }
import ./rules/stroke { Purpose, move_of, waterline_of }
import ./rules/studio { Studio, moment }
import ./words { moving_hint, refusal_text, studio_hint }

const fewest_moves_to_ask_about = 3

// A drag that hasn't ended yet, as positions on the table.
data Stroke { from: Point, to: Point }

pub var studio = Studio()
pub var picked = Purpose.tie(:scrunch)
var stroke: Stroke? = none

// Whether a drag on the dripping bundle sets its waterline, in place of shaking it open.
pub var is_moving_waterline = false

// How hard the cloth is flapping, from 0 to 1.
var shaking = 0.0

// Why the last stroke did nothing.
var notice: Text? = none

pub live phase = @studio.phase
pub live is_stroking = @stroke is not none
live purpose = if @is_moving_waterline { Purpose.waterline } else { @picked }

pub live unfinished_move = if @stroke is some(stroke) and @purpose is :tie(tool) {
  move_of(tool, stroke.from, stroke.to)
} else {
  none
}

pub live unfinished_waterline = if @stroke is some(stroke) and @purpose == :waterline {
  waterline_of(stroke.from, stroke.to)
} else {
  none
}

pub live hint = @notice
  else if @is_moving_waterline { moving_hint } else { studio_hint(@studio, @picked) }

task pass_time {
  run while not @studio.is_idle()

  loop {
    await sleep(moment)
    @studio.pass_moment(shaking: @shaking)
  }
}

// The shelf has no folds, and nothing of a dip until it's over.
task ask_before_losing_work {
  run while @phase == :soaking or (@phase == :tying and not @studio.cloth.is_open())

  await router.ask_before_leaving("Leave this cloth half done?")
}

pub fn pick_up(chosen: Purpose) {
  let_go()
  @picked = chosen
}

pub fn toggle_moving_waterline() {
  drop_stroke()
  @is_moving_waterline = not @is_moving_waterline and @phase == :lifted
}

pub fn begin_stroke(at: Point) {
  if not (@studio.is_in_hand() or @is_moving_waterline) { return }
  @stroke = Stroke { from: at, to: at }
  @notice = none
}

pub fn continue_stroke(to: Point) {
  if edit @stroke is some(stroke) { stroke.to = to }
}

pub fn end_stroke() {
  if not @is_stroking { return }
  if @unfinished_move is some(move) {
    @studio.tie(move) catch refusal { @notice = refusal_text(refusal) }
  } else if @unfinished_waterline is some(line) {
    {
      @studio.set_waterline(line)
      @is_moving_waterline = false
    } catch refusal {
      @notice = refusal_text(refusal)
    }
  } else {
    @notice = "Keep hold of the cloth, and drag."
  }

  @stroke = none
}

// Drops a stroke without making its move.
pub fn drop_stroke() {
  @stroke = none
  @notice = none
}

// Drops any stroke, and gives up moving the waterline too.
pub fn let_go() {
  drop_stroke()
  @is_moving_waterline = false
}

pub fn undo() {
  let_go()
  @studio.undo()
}

pub fn remove_waterline() {
  let_go()
  @studio.remove_waterline()
}

// Whether the bundle on the table may be replaced. Undo couldn't bring it back.
pub fn may_untie() -> Bool {
  let_go()
  if @studio.hand_moves < fewest_moves_to_ask_about { return true }
  await dialog.confirm("Undo your tying?", accept: "Untie it", is_destructive: true)
}

pub action follow(sample: Sample) {
  skip if running

  if await may_untie() { @studio.follow(sample.tying()) }
}

pub fn dip() {
  let_go()
  @studio.dip()
}

pub fn shake_open() {
  let_go()
  @studio.shake_open()
}

pub fn squeeze() { @studio.squeeze() }
pub fn lift() { @studio.lift() }
pub fn skip_wait() { @studio.skip_wait() }
pub fn feel_shaking(vigor: F64) { @shaking = vigor }
pub fn take_down() { @studio.take_down() }
pub fn dip_again() { @studio.dip_again() }
pub fn start_on(take cloth: Cloth, dips: Int) { @studio.start_on(cloth, dips) }
