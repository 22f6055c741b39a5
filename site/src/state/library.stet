// The visitor's contests, which are saved in their browser.
import storage
import ../rules/contest { Contest }
import ../rules/editing { Edit }
import ../rules/shelf

live store = storage.slot("contests", shelf.first_visit)

pub live contests = @store.value.contests
pub live open = @store.value.open
pub live current = @store.value.current()
pub live field = @current.field()

pub fn choose(position: Size) { @store.change(it => it.choose(position)) }
pub fn admit(arrival: Contest) { @store.change(it => it.admit(arrival)) }
pub fn discard(unwanted: Contest) { @store.change(it => it.discard(unwanted)) }

pub fn revise(change: Edit) {
  @store.change(it => editing.apply(edit it.contests[it.open], change))
}
