// Rounds off the edges between blue and green, for the picture only.
//
// A patch is either on a bundle's outside or it isn't, so the blue that turned there ends in steps.
// Near such an edge, each patch is blended with those around it. Any other edge is left crisp.
import ../rules/dye { Dye, full_strength }
import ../rules/grid { patch_count }
import ./color { blend }
import ./mesh { smoothed }

// An edge between a full dip of blue and one of green has this contrast about three patches away.
const full_contrast = 0.006 * F64(full_strength * full_strength)

pub fn rounded_off(dyes: [Dye]) -> List<Dye> {
  greens = blurred(dyes.map(dye => F64(dye.green)))
  blues = blurred(dyes.map(dye => F64(dye.blue)))
  products = blurred(dyes.map(dye => F64(dye.green) * F64(dye.blue)))
  List.filled_by(patch_count, patch => {
    (own, green, blue) = (dyes[patch], greens[patch], blues[patch])

    // This is above 0 only where the greener patches nearby are the less blue ones.
    contrast = green * blue - products[patch]
    if contrast < 1.0 { return own }

    // A band's white line stays white, even between blue and green.
    stain = 2.0 * F64(own.green + own.blue) / (green + blue)
    around = Dye { green: green.to_int_clamped(), blue: blue.to_int_clamped() }
    blend(own, around, min(min(contrast / full_contrast, stain), 1.0))
  })
}

fn blurred(values: [F64]) -> List<F64> { smoothed(smoothed(smoothed(values))) }
