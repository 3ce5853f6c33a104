// Copying a link to the lesson on the board, and opening one.
import browser
import router
import widgets/dialog { Dialog }
import widgets/toasts
import ../link
import ./play
import ./warnings

// The clipboard, behind a port so that a test can have it refuse.
pub port Copier {
  write(text: Str) within 10s -> copied | refused
}

pub data BrowserCopier {}

pub BrowserCopier is Copier {
  fn write(self, text: Str) -> Copier.write {
    if await Clipboard.write(text) { :copied } else { :refused }
  }
}

// The link that the browser wouldn't copy.
var uncopied: Text? = none

pub action copy_link() {
  skip if running

  sent = link.lesson_of(play.source, play.world.sheet.layout, play.walk)
  address = "{window.location.origin}{window.location.pathname}#{link.fragment_for(sent)}"
  if await Copier.write(address) is :copied {
    toasts.show("The link is copied.", kind: :success)
  } else {
    @uncopied = address
  }
}

pub view LinkDialog() {
  if @uncopied is some(address) {
    <Dialog class="save" aria-label="Copy this link" on.close={@uncopied = none}>
      <form on.submit={@uncopied = none}>
        <h2>"Copy this link"</h2>
        <label>
          "This browser wouldn't copy it, so copy it by hand."
          <input readonly aria-label="Link" value={address} on.mount={element.select()}/>
        </label>
        <footer><button class="primary">"Done"</button></footer>
      </form>
    </Dialog>
  }
}

// The lesson is taken out of the address, or a reload would open it again over later changes.
task open_link {
  restart on router.fragment()

  fragment = router.fragment()
  if fragment.is_empty() { return }
  if link.lesson_in(fragment) is some(sent) and play.pick(sent, :linked(sent.heading)) {
    warnings.forget_damaged_link()
  } else {
    warnings.tell_of_damaged_link()
  }

  router.replace(router.with_current_query("/"))
}
