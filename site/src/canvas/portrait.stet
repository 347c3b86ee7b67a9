import browser
import ../picture/flat { portrait_pixels }
import ../rules/dye { Dye }
import ./pen { put_pixels, spare_pen }

// Returns a PNG file of the cloth, or none if the browser couldn't make one.
pub fn portrait_of(dyes: [Dye]) -> File? {
  (pixels, size) = portrait_pixels(dyes)
  pen = spare_pen()
  put_pixels(pen, pixels, size, size)
  File([try await pen.canvas.blob("image/png")], "indigo.png", type: "image/png")
}
