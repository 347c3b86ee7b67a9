// The controls for the cloth while it's on the table.
import icons { Drawing, Icon }
import worker
import ./rules/dye { Dye }
import ./rules/moves { Tool }
import ./rules/samples { Sample }
import ./swatch { Swatch }
import ./waterline_row { WaterlineRow }
import ./words { tool_name }
import ./workshop

var swatches = Map<Sample, List<Dye>>()

// The swatches are really dyed, which takes a moment, so it's done off the page's own thread.
task dye_swatches {
  for sample in Sample.all {
    swatch = await worker.run(() => sample.swatch()) else continue
    @swatches[sample] = swatch
  }
}

pub view TyingPanel() {
  live bundle = workshop.studio.cloth.bundle

  <Tools legend="Shape it" tools={Tool.all.filter(tool => not tool.is_binding)}/>
  <Tools legend="Then bind it" tools={Tool.all.filter(tool => tool.is_binding)}/>
  <div class="row">
    <p class="tally">
      if @bundle.moves.is_empty() {
        "Lying flat"
      } else {
        "{@bundle.moves.size.with_noun("move", "moves")}, {@bundle.thickness.with_noun("layer", "layers")} thick"
      }
    </p>
    <button class="ghost small end" disabled={@bundle.moves.is_empty()} on.click={workshop.undo()}>
      <Icon name={icons.undo_2}/>"Undo"
    </button>
  </div>
  <WaterlineRow
    label="Waterline"
    is_pressed={workshop.picked == :waterline}
    on.press={workshop.pick_up(:waterline)}
  />
  <Samples/>
  <footer>
    <button class="primary" on.click={workshop.dip()}>
      <Icon name={icons.droplet}/>"Dip it in the vat"
    </button>
  </footer>
}

view Tools(legend: Str, tools: [Tool]) {
  <fieldset>
    <legend>{legend}</legend>
    <div class="tools">
      for tool in tools {
        <button
          class="plain tile"
          aria-pressed={workshop.picked == :tie(tool)}
          on.click={workshop.pick_up(:tie(tool))}
        >
          <Icon name={icon_of(tool)}/>
          {tool_name(tool)}
        </button>
      }
    </div>
  </fieldset>
}

view Samples() {
  <fieldset>
    <legend>"Or have it tied for you"</legend>
    <div class="samples">
      for sample in Sample.all {
        <button class="plain sample" on.click={workshop.follow(sample)}>
          if @swatches.get(sample) is some(dyes) {
            <Swatch dyes={dyes}/>
          } else {
            <span class="swatch"></span>
          }
          {sample.title}
        </button>
      }
    </div>
  </fieldset>
}

fn icon_of(tool: Tool) -> Drawing {
  match tool {
    :scrunch => icons.shrink
    :pinch => icons.cone
    :twist => icons.shell
    :fold => icons.sticky_note
    :pleat => icons.map
    :band => icons.equal
    :string => icons.spline
    :disc => icons.circle
    :square => icons.square
    :triangle => icons.triangle
  }
}
