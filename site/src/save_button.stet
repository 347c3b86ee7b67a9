import icons { Icon }
import widgets/toasts
import ./canvas/portrait { portrait_of }
import ./rules/dye { Dye }

pub view SaveButton(dyes: [Dye], is_small: Bool = false) {
  fn save() {
    if await portrait_of(dyes) is some(file) {
      Files.download(file)
    } else {
      toasts.show("This browser couldn't make the picture.", kind: :error)
    }
  }

  <button
    class.ghost={is_small}
    class.icon={is_small}
    class.small={is_small}
    aria-label="Save a picture"
    on.click={await save()}
  >
    <Icon name={icons.download}/>
    if not is_small { "Save a picture" }
  </button>
}
