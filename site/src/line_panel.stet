// The controls for a cloth that's opening, or hanging on the line.
import icons { Icon }
import ./focus { offer_focus }
import ./gauge { TurnedGauge }
import ./picture/color { color_of }
import ./rules/shades { Shade, deepest_shade }
import ./save_button { SaveButton }
import ./workshop

pub view LinePanel() {
  live studio = workshop.studio

  task offer_next_step {
    run while @studio.can_dip_again()

    await offer_focus("dip-again")
  }

  if @studio.took_no_dye() {
    <h2>"In the air"</h2>
  } else if @studio.percent_turned() != 100 {
    <h2>"In the air"</h2>
    <p class="lore">
      "Oxygen turns the dye back into indigo, which is blue, and won't wash out of the threads."
    </p>
  } else {
    <h2>"Indigo"</h2>
    <p class="lore">
      "Every dip makes it darker. Tie it a new way, and the patterns will lie over each other."
    </p>
  }
  <TurnedGauge next_step="dip-again"/>
  <p class="tally">"After {@studio.dips.with_noun("dip", "dips")}"</p>
  <Shades/>
  <SaveButton dyes={@studio.cloth.dyes}/>
  <footer>
    <button disabled={@studio.phase == :opening} on.click={workshop.take_down()}>
      <Icon name={icons.shrink}/>"Tie it a new way"
    </button>
    <button
      id="dip-again"
      class="primary"
      disabled={not @studio.can_dip_again()}
      on.click={workshop.dip_again()}
    >
      <Icon name={icons.droplet}/>"Dip it again"
    </button>
  </footer>
}

view Shades() {
  live deepest = deepest_shade(workshop.studio.cloth.dyes)

  <fieldset>
    <legend>"Its deepest blue, by the dyers' names"</legend>
    <ol class="shades">
      for shade in Shade.all {
        color = color_of(shade.dye())
        <li aria-current={@deepest == shade}>
          <div style.background-color="rgb({color.red} {color.green} {color.blue})"></div>
          {shade.title}
        </li>
      }
    </ol>
  </fieldset>
}
