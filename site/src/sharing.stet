// Links to a figure's work. All that a link holds is after its #, which no server is sent.
import browser
import icons { Icon }
import router
import widgets/dialog
import widgets/toasts
import ./bench { Bench }
import ./keepsake { Keepsake }
import ./studio

// A test's browser never refuses to copy, so the clipboard is behind a port that it can fake.
pub port Copying {
  write(text: Str) within forever -> copied | refused
}

pub data BrowserCopying {}

pub BrowserCopying is Copying {
  fn write(self, text: Str) -> Copying.write {
    if await Clipboard.write(text) { :copied } else { :refused }
  }
}

// A link that the browser wouldn't copy.
var uncopied: Text? = none

action copy_link() {
  skip if running

  link = "{window.origin}{window.location.pathname}#{studio.bench.keepsake().text()}"
  if await Copying.write(link) is :copied {
    toasts.show("Link copied.", kind: :success)
  } else {
    @uncopied = link
  }
}

fn open_link(text: Str) {
  if Keepsake.read(text) is some(kept) and Bench.of(kept) is some(shared) {
    if studio.open(shared) {
      toasts.show("Opened a shared figure. Undo brings back your own.", duration: 10s)
    }
  } else {
    toasts.show("That link couldn’t be opened.", kind: :warning, duration: 10s)
  }
}

// A link may also be pasted into a tab that has the page already. It's then taken out of the
// address, so that a reload doesn't open it again.
task follow_links {
  run while studio.has_opened
  restart on router.fragment()

  if router.fragment().is_empty() { return }

  // In a tab that's opened in the background, nobody would see what the page says.
  while not Window.is_visible() { await Window.wait_for(["visibilitychange"]) }
  open_link(router.fragment())
  router.replace("/")
}

pub view CopyLink() {
  <button class="small ghost" on.click={copy_link()}>
    <Icon name={icons.link}/>
    "Copy link"
  </button>
}

pub view UncopiedLink() {
  if @uncopied is some(link) {
    <dialog.Dialog class="uncopied" aria-label="Link to this figure" on.close={@uncopied = none}>
      <label>
        "This browser wouldn’t copy the link, so here it is."
        <textarea readonly value={link} on.mount={element.select()}></textarea>
      </label>
      <footer><button on.click={@uncopied = none}>"Done"</button></footer>
    </dialog.Dialog>
  }
}
