// Copies a link to what's on show, and opens such a link.
import browser
import icons { Icon }
import router
import widgets/dialog
import widgets/toasts
import ../rules/invitation { Invitation }
import ../state/library
import ../state/rooms
import ../state/viewing

// The clipboard is behind a port so that a test can have it refuse.
pub port Copier {
  write(text: Str) within forever -> copied | refused
}

pub data BrowserCopier {}

pub BrowserCopier is Copier {
  fn write(self, text: Str) -> Copier.write {
    if await Clipboard.write(text) { :copied } else { :refused }
  }
}

task open_invitation {
  restart on router.fragment()

  if router.fragment().is_empty() { return }
  if invitation.unpack(router.fragment()) is some(received) {
    library.admit(received.show)
    viewing.move_to(received.at)
    rooms.enter(:wall)
  } else {
    toasts.show("That link is damaged, so its contest couldn't be opened.", kind: :error)
  }

  // Otherwise a reload would hide the visitor's own edits behind a fresh copy of the contest.
  router.replace("./")
}

pub view ShareButton() {
  var uncopied: Text? = none

  action share() {
    skip if running

    (page, _) = router.url.cut('#')
    link =
      "{window.origin}{page}#{Invitation { show: library.current, at: viewing.weights }.packed()}"
    if await Copier.write(link) is :copied {
      toasts.show("Copied a link to this contest, at this balance.", kind: :success)
    } else {
      @uncopied = link
    }
  }

  <button on.click={share()}><Icon name={icons.link}/>"Share"</button>
  if @uncopied is some(link) {
    <dialog.Dialog aria-label="Share this contest" on.close={@uncopied = none}>
      <div class="stack">
        <label>"Copy this link" <input readonly value={link}/></label>
        <button on.click={@uncopied = none}>"Done"</button>
      </div>
    </dialog.Dialog>
  }
}
