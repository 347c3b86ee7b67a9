import browser
import ../picture/flat { portrait }
import ../rules/dye { Dye }
import ./pen { put_pixels, spare_pen }

// Returns a PNG file of the cloth, or none if the browser couldn't make one.
pub fn portrait_of(dyes: [Dye]) -> File? {
  picture = portrait(dyes)
  pen = spare_pen()
  put_pixels(pen, picture.pixels, picture.width, picture.height)
  File([try await pen.canvas.blob("image/png")], "indigo.png", type: "image/png")
}
