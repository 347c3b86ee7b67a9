pub view Gauge(label: Str, percent: Int, is_green: Bool = false) {
  <div class="gauge" class.green={is_green}>
    <p>"{label} " <b>"{percent}%"</b></p>
    <progress aria-label={label} max="100" value={percent}></progress>
  </div>
}
