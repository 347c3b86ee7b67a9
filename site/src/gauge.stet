pub view Gauge(label: Str, percent: Int, is_green: Bool = false) {
  <div class="gauge" class.green={is_green}>
    <p>"{label} " <b>"{percent}%"</b></p>
    <progress aria-label={label} max="100" value={percent}></progress>
  </div>
}

pub view TurnedGauge(percent: Int?) {
  if percent is some(turned) {
    <Gauge label="Turned blue" percent={turned}/>
  } else {
    <p>"No dye got in. Leave some cloth unclamped."</p>
  }
}
