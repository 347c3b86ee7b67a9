import browser
import ./canvas/pen { put_pixels }
import ./picture/flat { swatch_pixels }
import ./rules/dye { Dye }
import ./rules/grid { side }

// A square of cloth, laid flat. It's drawn once, so give it a key if its dye can change.
pub view Swatch(dyes: [Dye], label: Str? = none) {
  <canvas
    class="swatch"
    role={if label is none { "presentation" } else { "img" }}
    aria-label={label}
    on.mount={paint(element, dyes)}
  ></canvas>
}

fn paint(canvas: HTMLCanvasElement, dyes: [Dye]) {
  pen = canvas.get_context("2d") else return
  put_pixels(pen, swatch_pixels(dyes), side, side)
}
