// The Edit and Friends tabs share one history, and each has these at the end of a row.
import icons { Icon }
import ../state/history

pub view UndoButtons() {
  <button class="ghost end" disabled={not history.can_undo} on.click={history.undo_edit()}>
    <Icon name={icons.undo_2}/>"Undo"
  </button>
  <button class="ghost" disabled={not history.can_redo} on.click={history.redo_edit()}>
    <Icon name={icons.redo_2}/>"Redo"
  </button>
}
