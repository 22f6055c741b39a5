// The visitor's contests, which are saved in their browser.
import storage
import extra/undo
import widgets/toasts
import ../rules/compromise
import ../rules/contest { Contest }
import ../rules/editing { Edit }
import ../rules/shelf

// A friend's id follows them as others come and go, and isn't saved. There's one for each position,
// so those after the last friend's are spare.
pub var friend_ids = List.filled_by(contest.max_friends, position => position)

data Version { show: Contest, friend_ids: List<Int> }

// The history is of the open contest alone. It's dropped if another tab saves, since undoing would
// erase that tab's work.
var history = undo.History<Version>.new()
var last_edit: Edit? = none

// Counts the times that a contest has been opened. Another tab's save is one of them, since nothing
// tells a contest that it has edited from a different one.
pub var openings = 0

// Earlier versions of the page saved here, and a visitor who had one starts from that.
live earlier_store =
  storage.slot("contests", shelf.first_visit, on.outside_change: hear_earlier_version())

// This is the area that outlasts a crash of the browser.
live store =
  storage.slot("contests", @earlier_store.value, area: :unsent, on.outside_change: open_afresh())

pub live contests = @store.value.contests
pub live open = @store.value.open
pub live current = @store.value.current()
live version = Version { show: @current, friend_ids: @friend_ids }
pub live field = @current.field()
pub live compromises = compromise.chosen(@field, @current.balances())
pub live can_undo = @history.can_undo()
pub live can_redo = @history.can_redo()

// The slot sets the text aside at its next save. An earlier version's text stays where it is.
task report_unreadable {
  run while @store.is_unreadable or (@store.found is none and @earlier_store.is_unreadable)

  toasts.show(
    "Your saved contests couldn't be read, so they've been set aside.",
    kind: :warning,
    duration: 0s,
  )
}

fn open_afresh() {
  @openings += 1
  @history.clear()
  end_step()
}

fn hear_earlier_version() {
  if @store.found is none { open_afresh() }
}

pub fn choose(position: Size) {
  if position != @open { open_afresh() }
  @store.change(it => it.choose(position))
}

pub fn admit(arrival: Contest) {
  open_afresh()
  @store.change(it => it.admit(arrival))
}

pub fn discard(unwanted: Contest) {
  open_afresh()
  if not @store.change(it => it.discard(unwanted)) { report_refusal() }
}

pub fn revise(change: Edit) {
  var revised = copy @current
  editing.apply(edit revised, change)
  if revised == @current { return }

  is_same_step = @last_edit is some(previous) and change.continues(previous)
  if not is_same_step { @history.record(@version) }
  @last_edit = change
  if change is :friends(:remove(position)) { @friend_ids.push(@friend_ids.remove(position)) }
  save(revised)
}

// The next edit will be undone apart from the last one, even if it's in the same field.
pub fn end_step() { @last_edit = none }

pub fn undo_edit() {
  var restored = copy @version
  if @history.undo(edit restored) { put_back(restored) }
}

pub fn redo_edit() {
  var restored = copy @version
  if @history.redo(edit restored) { put_back(restored) }
}

fn put_back(restored: Version) {
  end_step()
  @friend_ids = restored.friend_ids
  save(restored.show)
}

// What's saved may be newer than what's on show, if this tab hasn't heard from another yet.
fn save(revised: Contest) {
  seen = copy @current
  if not @store.change(it => it.replace(seen, revised)) { report_refusal() }
}

fn report_refusal() {
  toasts.show("Another tab changed this contest first, so your last change wasn't made.")
}
