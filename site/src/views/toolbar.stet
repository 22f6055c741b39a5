// The buttons in the masthead.
import icons { Icon }
import widgets/dialog
import widgets/menus
import ../rules/editing
import ../rules/samples
import ../rules/shelf
import ../state/library
import ../state/rooms
import ./sharing { ShareButton }

fn start_contest() {
  library.admit(editing.blank)
  rooms.enter(:studio)
  Window.focus("title")
}

action delete_contest() {
  skip if running

  unwanted = copy library.current
  question = "Delete “{unwanted.label().isolated()}”?"
  if await dialog.confirm(question, accept: "Delete", is_destructive: true) {
    library.discard(unwanted)
  }
}

pub view Toolbar() {
  <div class="row">
    <ContestMenu/>
    <ShareButton/>
    <button class="primary" on.click={start_contest()}>
      <Icon name={icons.plus}/>"New contest"
    </button>
  </div>
}

view ContestMenu() {
  live missing = samples.all.filter(sample => not library.contests.has(sample))

  <menus.Menu>
    view label() { "Contests" <Icon name={icons.chevron_down}/> }
    for position, entry in shelf.menu_labels(library.contests) key position {
      <menus.RadioItem checked={position == library.open} on.click={library.choose(position)}>
        // An isolated title can begin with a mark, which would spoil finding it by key.
        <span><bdi style.display="inline-block">{entry.title.plain}</bdi>{entry.suffix}</span>
      </menus.RadioItem>
    }
    <hr/>
    <menus.MenuItem
      disabled={@missing.is_empty()}
      on.click={for sample in copy @missing { library.admit(sample) }}
    >
      "Add the original samples"
    </menus.MenuItem>
    <menus.MenuItem disabled={library.contests.size == 1} on.click={delete_contest()}>
      "Delete this contest"
    </menus.MenuItem>
  </menus.Menu>
}
