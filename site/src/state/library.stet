// The visitor's contests, which are saved in their browser.
import storage
import widgets/toasts
import ../rules/compromise
import ../rules/contest { Contest }
import ../rules/shelf

// Counts the times that work on the open contest has been broken off: by opening a contest, by
// trying to delete one, or by any save in another tab, since nothing tells a contest that it has
// edited from a different one. Undo, a field's typing, a glide and a verdict all end when this
// changes.
pub var interruptions = 0

// Earlier versions of the page saved here, and a visitor who had one starts from that.
live earlier_store =
  storage.slot("contests", shelf.first_visit, on.outside_change: hear_earlier_version())

// This is the area that outlasts a crash of the browser.
live store =
  storage.slot("contests", @earlier_store.value, area: :unsent, on.outside_change: interrupt())

pub live contests = @store.value.contests
pub live open = @store.value.open
pub live current = @store.value.current()
pub live field = @current.field()
pub live compromises = compromise.chosen(@field, @current.balances())

// The slot sets the text aside at its next save. An earlier version's text stays where it is.
task report_unreadable {
  run while @store.is_unreadable or (@store.found is none and @earlier_store.is_unreadable)

  toasts.show(
    "Your saved contests couldn't be read, so they've been set aside.",
    kind: :warning,
    duration: 0s,
  )
}

fn interrupt() { @interruptions += 1 }

fn hear_earlier_version() {
  if @store.found is none { interrupt() }
}

pub fn choose(position: Size) {
  if position != @open { interrupt() }
  @store.change(it => it.choose(position))
}

pub fn admit(arrival: Contest) {
  interrupt()
  @store.change(it => it.admit(arrival))
}

pub fn discard(unwanted: Contest) {
  interrupt()
  if not @store.change(it => it.discard(unwanted)) { report_refusal() }
}

// What's saved may be newer than what's on show, if this tab hasn't heard from another yet.
pub fn save(revised: Contest) {
  seen = copy @current
  if not @store.change(it => it.replace(seen, revised)) { report_refusal() }
}

fn report_refusal() {
  toasts.show("Another tab changed this contest first, so your last change wasn't made.")
}
