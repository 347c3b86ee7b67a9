import icons { Icon }
import ./workshop

// The button that lets a drag set the waterline, and what the line that's being dragged, or else
// the one that's there, would do.
pub view WaterlineRow(label: Str, is_pressed: Bool, on.press) {
  live cloth = workshop.studio.cloth
  live shown = workshop.unfinished_waterline else @cloth.waterline

  fn dip_all() {
    workshop.remove_waterline()
    Window.focus("waterline")
  }

  <div class="waterline">
    <button id="waterline" class="plain tile" aria-pressed={is_pressed} on.click={on.press()}>
      <Icon name={icons.waves_horizontal}/>{label}
    </button>
    if @shown is some(line) {
      <div>
        <p>"{line.percent_under(@cloth.bundle.layout.pile)}% goes under"</p>
        if @cloth.waterline is not none {
          <button
            class="ghost small"
            disabled={not workshop.studio.can_set_waterline()}
            on.click={dip_all()}
          >
            "Dip all of it"
          </button>
        }
      </div>
    } else {
      <p>"to dip only a part"</p>
    }
  </div>
}
