import ./line_panel { LinePanel }
import ./stage { Stage }
import ./tying_panel { TyingPanel }
import ./vat_panel { LiftedPanel, SoakingPanel }
import ./workshop

view Page() {
  <main class="workshop" on.keydown.escape={workshop.let_go()}>
    <header>
      <h1>"Out of the Indigo Vat"</h1>
      <p>"Tie a cloth, dip it, and watch the air turn it blue."</p>
    </header>
    <div class="stage">
      <Stage/>
      <p class="hint" role="status">{workshop.hint}</p>
    </div>
    <div class="panel">
      match workshop.phase {
        :tying => <TyingPanel/>
        :soaking => <SoakingPanel/>
        :lifted => <LiftedPanel/>
        :opening | :hanging => <LinePanel/>
      }
    </div>
  </main>
}
