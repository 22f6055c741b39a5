// The field for a title or a name. A browser keeps the steps of Ctrl+Z with a field, whatever
// becomes of its text, so the only way to drop them is to draw a new one.
import browser
import ../rules/contest { Name }
import ../state/library

// `handovers` counts the times that the field has passed to someone else in the same contest.
pub view NameField(name: Name, handovers: Int = 0, on.rename: Name, ...input) {
  var typed = name
  var replacements = 0
  var has_focus = false

  task notice_replacement {
    run while name != @typed

    @replacements += 1
    @typed = name
  }

  <input
    key={(library.interruptions, handovers, @replacements)}
    dir="auto"
    autocomplete="off"
    autofocus={@has_focus}
    maxlength={contest.max_name_length}
    value={name}
    on.input={
      @typed = Name.of(value) else return
      on.rename(@typed)
    }
    on.focus={@has_focus = true}
    // A field also hears this when its tab is left, and gets the focus back with the tab.
    on.blur={@has_focus = not document.has_focus()}
    ...
  />
}
