import ../rules/grid { home_of }
import ../rules/point { Point }
import ./flat { portrait }

const turned = Dye { blue: 10_000 }
const wet = Dye { green: 10_000 }

fn cloth_of(dye_at: fn(Point) -> Dye) -> List<Dye> {
  List.filled_by(patch_count, patch => dye_at(home_of(patch)))
}

// A patch is 8 pixels wide here, so an edge that went by steps would stray 3 or 4 from its line.
test "a slanted edge between blue and green is painted with no steps" {
  set_time_limit(120s)
  slope = each(0.25, 0.5, 1.0)
  picture = portrait(cloth_of(at => if at.x < 40.0 + at.y * slope { turned } else { wet }))
  strays = List.filled_by(96, i => {
    row = picture.pixels[(400 + i) * picture.width * 4..(401 + i) * picture.width * 4]
    edge = row.chunks(4).map(pixel => pixel[2] > pixel[1]).count(is_blue => is_blue)
    F64(edge) - F64(i) * slope
  })

  expect (strays.max() else 99.0) - (strays.min() else 0.0) < 2.5
}

test "a square corner of blue is rounded, and dye that's far from the edge shows as it is" {
  dyes = cloth_of(at => if at.x < 64.0 and at.y < 64.0 { turned } else { wet })
  shown = rounded_off(dyes)
  expect shown[63 * 128 + 63].blue < 5000 < shown[30 * 128 + 63].blue
  for patch, dye in dyes {
    at = home_of(patch)
    if max(at.x, at.y) < 61.0 or max(at.x, at.y) > 66.0 { expect shown[patch] == dye }
  }
}

test "an edge with white, or an old pattern under an even dip, is left as it is" {
  (inside, outside) = each(
    (turned, Dye {}),
    (wet, Dye {}),
    (Dye { green: 5000, blue: 5000 }, Dye {}),
    (Dye { green: 10_000, blue: 30_000 }, wet),
  )

  dyes = cloth_of(at => if at.length() < 70.0 { inside } else { outside })
  expect rounded_off(dyes) == dyes
}

test "a white line between blue and green stays white" {
  dyes = cloth_of(at => if at.x < 63.0 { turned } else if at.x < 65.0 { Dye {} } else { wet })
  expect rounded_off(dyes)[63..65] == [Dye {}, Dye {}]
}
