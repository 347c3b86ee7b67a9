// How much air blows over each patch, which sets how fast it turns.
import ./dye { Breeze }
import ./grid { home_of, patch_count, side }
import ./noise { hills }
import ./phase { Phase }

// Each patch gets the wind times its own draft.
pub type Weather { drafts: List<F64> }

pub fn Weather.new() -> Weather { Weather { drafts: drafts() } }

// On the line the wind gets up slowly, so there's time to see the green before it goes. Cloth
// that stands clear of the vat gets the same air as a bundle that's dripping.
pub fn Weather.breezes(self, phase: Phase, moments_in_phase: Int, shaking: F64) -> List<Breeze> {
  wind = match phase {
    :hanging => (3.0 + F64(moments_in_phase) * 0.36) * (1.0 + 2.0 * shaking)
    :tying => 30.0
    :soaking | :lifted => 4.0 + F64(moments_in_phase) * 0.3
    :opening => 3.0
  }

  @drafts.map(draft => (wind * draft).to_int_clamped(0, 1000))
}

// Air gets to the hems soonest, and to the rest in eddies.
fn drafts() -> List<F64> {
  List.filled_by(patch_count, patch => {
    home = home_of(patch)
    to_hem = min(min(home.x, home.y), F64(side) - max(home.x, home.y))
    eddies =
      0.75 * hills(home.x / 26.0, home.y / 26.0, 41) + 0.3 * hills(home.x / 9.0, home.y / 9.0, 42)
    eddies.exp() + 1.2 * (-to_hem / 9.0).exp()
  })
}
