import browser
import ./canvas/pen { Pen, put_pixels }
import ./picture/flat { swatch_pixels }
import ./rules/dye { Dye }
import ./rules/grid { side }

// A square of cloth, laid flat. It's drawn again whenever `version` changes, and whenever the
// browser gives its canvas back blank.
pub view Swatch(dyes: [Dye], label: Str? = none, version: Int = 0) {
  var pen: Pen? = none
  var restorations = 0

  task paint {
    run while @pen is not none
    restart on version, @restorations

    if @pen is some(pen) { put_pixels(pen, swatch_pixels(dyes), side, side) }
  }

  <canvas
    class="swatch"
    role={if label is none { "presentation" } else { "img" }}
    aria-label={label}
    on.mount={
      @pen = element.get_context("2d")
      element.on_contextrestored(_ => @restorations += 1)
    }
  ></canvas>
}
