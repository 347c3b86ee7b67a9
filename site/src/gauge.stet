import icons { Icon }
import ./focus { pass_focus }
import ./workshop

pub view Gauge(label: Str, percent: Int, is_green: Bool = false) {
  <div class="gauge" class.green={is_green}>
    <p>"{label} " <b>"{percent}%"</b></p>
    <progress aria-label={label} max="100" value={percent}></progress>
  </div>
}

// `next_step` is the id of the button that gets the focus when there's no wait left to skip.
pub view TurnedGauge(next_step: Str) {
  live can_skip = workshop.studio.can_skip_wait()

  task leave_disabled_button {
    run while not @can_skip

    pass_focus("skip-wait", next_step)
  }

  if workshop.studio.took_no_dye() {
    <p>"No dye got in. Leave some cloth unclamped."</p>
  } else {
    <div class="turning">
      <Gauge label="Turned blue" percent={workshop.studio.percent_turned()}/>
      <button id="skip-wait" class="small" disabled={not @can_skip} on.click={workshop.skip_wait()}>
        <Icon name={icons.fast_forward}/>"Skip the wait"
      </button>
    </div>
  }
}
