import icons { Icon }
import site
import widgets/dialog
import widgets/shortcuts
import widgets/toasts
import ./gauge
import ./line_panel { LinePanel }
import ./rules/studio
import ./shelf
import ./shelf_dialog { ShelfDialog }
import ./shelving
import ./stage { Stage }
import ./tying_panel { TyingPanel }
import ./vat_panel { LiftedPanel, SoakingPanel }
import ./workshop

const config = site.Config { wasm: ["site/src/picture/painter"] }

// Only New cloth and the shelf hand the studio another cloth.
claim never uses studio.Studio.start_on except [shelving.new_cloth, shelving.take_out]

// No other step of the round skips the wait.
claim never uses studio.Studio.skip_wait except [workshop.skip_wait]
claim never uses workshop.skip_wait except [gauge.TurnedGauge]

type Shortcut = undo | let_go

const commands = [
  shortcuts.Command { id: Shortcut.undo, label: "Undo", keys: "mod+z" },
  shortcuts.Command { id: Shortcut.let_go, label: "Let go", keys: "escape" },
]

view Page() {
  var listener = shortcuts.Listener()

  <main
    class="workshop light"
    on.keydown={match @listener.press(event, commands) {
      some(:undo) => workshop.undo()
      some(:let_go) => workshop.let_go()
      none => {}
    }}
  >
    <header>
      <h1>"Out of the Indigo Vat"</h1>
      <p>"Tie a cloth, dip it, and watch the air turn it blue."</p>
    </header>
    <div class="stage">
      <Stage/>
      <ClothButtons/>
      <p class="hint" role="status">{workshop.hint}</p>
    </div>
    <div class="panel">
      match workshop.phase {
        :tying => <TyingPanel/>
        :soaking => <SoakingPanel/>
        :lifted => <LiftedPanel/>
        :opening | :hanging => <LinePanel/>
      }
    </div>
    <toasts.ToastList/>
    <dialog.ConfirmDialog/>
  </main>
}

view ClothButtons() {
  var is_shelf_open = false

  <div class="cloth-buttons">
    <button on.click={shelving.new_cloth()}><Icon name={icons.plus}/>"New cloth"</button>
    <button on.click={@is_shelf_open = true}>
      <Icon name={icons.layout_grid}/>
      if shelf.count == 0 { "Shelf" } else { "Shelf ({shelf.count})" }
    </button>
  </div>
  if @is_shelf_open { <ShelfDialog on.close={@is_shelf_open = false}/> }
}
