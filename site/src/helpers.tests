// Steps and questions that the page tests share.
import test_tabs { BrowserTab, TestColor, becomes_true, css, open_blank_tab, role, wait }
import ./picture/camera { Camera }
import ./picture/mesh { bounds_of }
import ./picture/pose { pose_of }
import ./rules/moves { Layout }
import ./rules/point { Point }

// ---- Opening the page ----

// At this size, the stage is 760 pixels high, so a pixel is one of its own units.
pub fn open_workshop() -> BrowserTab { visit_workshop(open_blank_tab()) }

// This has no wind, so a hanging cloth keeps still.
pub fn open_calm_workshop() -> BrowserTab {
  tab = open_blank_tab()
  tab.set_reduced_motion(true)
  visit_workshop(tab)
}

// This draws one frame a second, for a test that has a long time to wait.
pub fn open_slow_workshop() -> BrowserTab {
  tab = open_calm_workshop()
  tab.set_frame_rate(1)
  tab
}

fn visit_workshop(tab: BrowserTab) -> BrowserTab {
  tab.visit("/")
  tab.set_frame_rate(4)
  tab.resize(1168, 760)
  wait(500ms)
  tab
}

pub fn reload(tab: BrowserTab) {
  tab.reload()
  wait(500ms)
}

// ---- Tying ----

pub fn stage() -> Text { css(".stage > canvas") }

const flat_camera = Camera.framing(bounds_of(pose_of(Layout.flat())))

// Where a place on the table is on the stage, while the cloth lies flat and is drawn at this scale.
pub fn on_flat(across: F64, down: F64, scale: F64 = 1.0) -> (F64, F64) {
  at = flat_camera.to_stage(Point { x: across, y: down }) * scale
  (at.x, at.y)
}

// Positions are measured from the middle of the stage. A flat cloth reaches about 257 each way.
pub fn point_at(tab: BrowserTab, at: (F64, F64)) {
  tab.point_at(stage(), 400.0 + at.0, 380.0 + at.1)
}

pub fn hold(tab: BrowserTab, from: (F64, F64), to: (F64, F64)) {
  point_at(tab, from)
  tab.pointer_down()
  point_at(tab, to)
  wait(500ms)
}

pub fn use_tool(tab: BrowserTab, tool: Str, from: (F64, F64), to: (F64, F64)) {
  tab.click(tool)
  hold(tab, from, to)
  tab.pointer_up()
  wait(1500ms)
}

// Drags a waterline straight up or down the middle of a flat cloth.
pub fn set_waterline(tab: BrowserTab, from: F64, to: F64) {
  use_tool(tab, "Waterline", on_flat(63.5, from), on_flat(63.5, to))
}

// Picks a sample, and waits until it's tied.
pub fn follow(tab: BrowserTab, sample: Str) {
  tab.click(sample)
  wait(3s)
}

// The tests' figures depend on the pause, since the camera is still closing in on the new shape.
pub fn drag_long(tab: BrowserTab, tool: Str, times: Int = 1) {
  tab.click(tool)
  for _ in 0..times {
    hold(tab, (0.0, 0.0), (350.0, 0.0))
    tab.pointer_up()
    wait(1s)
  }
}

// Clamps a square over all of a flat cloth.
pub fn clamp_all(tab: BrowserTab) { use_tool(tab, "Square", (0.0, 0.0), (300.0, 300.0)) }

// ---- Dipping and turning ----

// Dips the bundle, and leaves it dripping. There's never a wait to skip while it's in the vat.
pub fn dip_and_lift(tab: BrowserTab, button: Str = "Dip it in the vat", soak: Duration = 5s) {
  tab.click(button)
  wait(soak)
  expect not tab.is_visible("Skip the wait")
  tab.click("Lift it out")
}

// Shakes open a bundle that has one move at most, and waits until it's on the line.
pub fn hang(tab: BrowserTab) {
  tab.click("Shake it open")
  expect becomes_true(1s, () => tab.is_enabled("Tie it a new way"))
}

pub fn wait_until_turned(tab: BrowserTab) {
  expect becomes_true(30s, () => tab.is_visible("It's done. Dip it again for a deeper blue."))
}

// Lets a second pass after each press, and as much if there's nothing to press.
pub fn press_in_turn(tab: BrowserTab, buttons: [Text]) {
  if buttons.is_empty() { wait(1s) }
  for button in buttons {
    tab.click(button)
    wait(1s)
  }
}

// ---- Reading the pictures ----

pub fn color(tab: BrowserTab, at: (F64, F64)) -> TestColor {
  tab.color_at(stage(), 400.0 + at.0, 380.0 + at.1)
}

pub fn is_white(color: TestColor) -> Bool { min(color.r, min(color.g, color.b)) > 170 }
pub fn is_table(color: TestColor) -> Bool { color.b < color.g < color.r < 130 }
pub fn is_green(color: TestColor) -> Bool { color.g > color.r and color.g > color.b + 70 }
pub fn is_blue(color: TestColor) -> Bool { color.b > color.g + 30 and color.g > color.r }
pub fn is_band(color: TestColor) -> Bool { color.r > color.g + 80 }

// Looks at nine places, spread over a swatch.
pub fn is_all_blue(tab: BrowserTab, swatch: Str) -> Bool {
  step = tab.bounding_box(swatch).width / 6.0
  [1.0, 3.0, 5.0].all(x => {
    [1.0, 3.0, 5.0].all(y => is_blue(tab.color_at(swatch, x * step, y * step)))
  })
}

// ---- Reading the panel ----

pub const no_dye = "No dye got in. Leave some cloth unclamped."

pub fn hint(tab: BrowserTab) -> Text { tab.texts(role(:status))[0] }
pub fn tally(tab: BrowserTab) -> Text { tab.texts(css(".tally"))[0] }

// The figure on the panel's gauge.
pub fn percent(tab: BrowserTab) -> Int {
  tab.texts(css(".gauge b"))[0].strip_suffix("%")?.to_int() else panic("a gauge shows a percentage")
}

// The share that the panel says goes under, or none if it shows no waterline.
pub fn percent_under(tab: BrowserTab) -> Int? {
  (try tab.texts(css(".waterline p"))[0].strip_suffix("% goes under")).to_int()
}

pub fn marked_shades(tab: BrowserTab) -> List<Text> {
  tab.texts(css(".shades [aria-current=true]"))
}

// The footer sticks to the bottom, so it would cover what's above it if the panel had to scroll.
pub fn panel_fits(tab: BrowserTab, height: Int) -> Bool {
  last = tab.bounding_box(css(".panel > :nth-last-child(2)"))
  footer = tab.bounding_box(css(".panel footer"))
  last.y + last.height <= footer.y
    and footer.y + footer.height <= F64(height)
    and not tab.overflows_horizontally(css("html"))
    and not tab.overflows_horizontally(css(".panel"))
}

// ---- The shelf ----

pub fn open_shelf(tab: BrowserTab) { tab.click(css(".cloth-buttons button:last-child")) }

pub fn take_out_newest(tab: BrowserTab) {
  open_shelf(tab)
  tab.click(css(".shelf li:first-child button", text: "Dye it again"))
}

pub fn dips_on_shelf(tab: BrowserTab) -> List<Text> {
  open_shelf(tab)
  dips = tab.texts(css(".shelf li p"))
  tab.click("Close")
  dips
}
