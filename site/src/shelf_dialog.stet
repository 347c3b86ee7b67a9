import icons { Icon }
import widgets/dialog
import ./rules/dye { Dye }
import ./save_button { SaveButton }
import ./shelf { Entry }
import ./shelving
import ./swatch { Swatch }

pub view ShelfDialog(on.close) {
  <dialog.Dialog class="shelf" aria-label="Your shelf" on.close={on.close()}>
    <header class="row">
      <h2>"Your shelf"</h2>
      <button class="ghost icon end" aria-label="Close" on.click={on.close()}>
        <Icon name={icons.x}/>
      </button>
    </header>
    if shelf.count == 0 {
      <p>"There's nothing here yet. Each cloth that you dye is kept here, in this browser."</p>
    }
    <ul tabindex="-1">
      for entry in shelf.newest_first { <KeptCloth entry={entry} on.take={on.close()}/> }
    </ul>
  </dialog.Dialog>
}

view KeptCloth(entry: Entry, on.take) {
  live dyes = entry.kept.unpacked()
  live dips = Int(entry.kept.dips).with_noun("dip", "dips")

  action take_out(unpacked: List<Dye>) {
    skip if running

    if await shelving.take_out(entry.id, unpacked, entry.kept.dips) { await on.take() }
  }

  <li>
    if @dyes is some(dyes) {
      <Swatch dyes={dyes} version={entry.version()} label="A cloth that has had {@dips}"/>
      <p>{@dips}</p>
      <button class="small" on.click={take_out(dyes)}>"Dye it again"</button>
      <SaveButton dyes={dyes} is_small={true}/>
    } else {
      <span class="swatch"></span>
      <p>"This one can't be read."</p>
    }
    <button class="ghost icon small" aria-label="Throw it away" on.click={throw_away(entry.id)}>
      <Icon name={icons.trash_2}/>
    </button>
  </li>
}

action throw_away(id: Text) {
  skip if running

  if await dialog.confirm("Throw this cloth away?", accept: "Throw away", is_destructive: true) {
    shelving.throw_away(id)
  }
}
