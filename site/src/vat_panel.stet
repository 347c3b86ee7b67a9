// The controls for a bundle that's in the vat, or just out of it.
import icons { Icon }
import ./focus { offer_focus }
import ./gauge { Gauge, TurnedGauge }
import ./swatch { Swatch }
import ./waterline_row { WaterlineRow }
import ./words { dripping_lore }
import ./workshop

var is_peeking = false

pub view SoakingPanel() {
  live studio = workshop.studio

  task offer_next_step { await offer_focus("squeeze") }

  <h2>"In the vat"</h2>
  <p class="lore">
    "The dye soaks the outside first, and then seeps through the layers. It's yellow-green, "
    "because it has no oxygen in here."
  </p>
  <Gauge label="Dye has reached" percent={@studio.percent_reached()} is_green={true}/>
  <p class="tally">
    "Dip {@studio.dips}, {Int(@studio.squeezes).with_noun("squeeze", "squeezes")}"
  </p>
  <Peek/>
  <footer>
    <button id="squeeze" on.click={workshop.squeeze()}><Icon name={icons.grab}/>"Squeeze"</button>
    <button class="primary" disabled={not @studio.can_lift()} on.click={workshop.lift()}>
      <Icon name={icons.arrow_up}/>"Lift it out"
    </button>
  </footer>
}

pub view LiftedPanel() {
  <h2>"Dripping"</h2>
  if not workshop.studio.took_no_dye() {
    <p class="lore">{dripping_lore(workshop.studio.cloth)}</p>
  }
  <TurnedGauge next_step="shake-open"/>
  <WaterlineRow
    label="Move the waterline"
    is_pressed={workshop.is_moving_waterline}
    on.press={workshop.toggle_moving_waterline()}
  />
  <Peek/>
  <footer>
    <button on.click={workshop.dip()}><Icon name={icons.arrow_down}/>"Put it back"</button>
    <button id="shake-open" class="primary" autofocus on.click={workshop.shake_open()}>
      <Icon name={icons.wind}/>"Shake it open"
    </button>
  </footer>
}

view Peek() {
  <label><input type="checkbox" role="switch" checked={edit @is_peeking}/>"Peek inside"</label>
  if @is_peeking {
    <div class="peek">
      <Swatch
        dyes={workshop.studio.cloth.dyes}
        version={workshop.studio.dye_version}
        label="The cloth as if it were laid flat"
      />
    </div>
  }
}
