// Copying a web's link, and opening the one in the page's address.
import browser
import icons { Icon }
import router
import widgets/dialog
import widgets/toasts
import ./complaints
import ./link { Refusal }
import ./own_web { OwnWeb }
import ./saved
import ./screens
import ./undo_keys

var refusal: Refusal? = none
var uncopied: Text? = none

// The link is taken out of the address, so that a reload doesn't bring back a deleted web.
task open_link {
  restart on router.fragment()

  code = router.fragment()
  if code.is_empty() { return }
  open(code)
  router.replace("/")
}

fn open(code: Str) {
  sent = link.read(code) catch why {
    @refusal = why
    return
  }

  @refusal = none
  screens.play_own_web(saved.receive_web(sent))
}

action copy_link(shared: OwnWeb) {
  skip if running

  if shared.show_me_misses_par() and shared.win is some(won) {
    toasts.show(
      "No link was copied. {complaints.about_missed_par(won)}",
      kind: :warning,
      duration: 10s,
    )
    return
  }

  code = link.write(shared) else return
  here = browser.window.location
  address = "{here.origin}{here.pathname}#{code}"
  if await Clipboard.write(address) {
    toasts.show("Link copied.", kind: :success)
  } else {
    @uncopied = address
  }
}

pub view CopyButton(shared: OwnWeb) {
  if shared.win is not none and shared.is_playable() {
    <button class="ghost" aria-description={shared.title} on.click={copy_link(shared)}>
      <Icon name={icons.link}/>
      "Copy link"
    </button>
  }
}

pub view Notices() {
  if @refusal is some(why) {
    <div class="alert danger refusal" role="alert">
      <p><strong>"That link couldn't be opened."</strong> " {why.explanation()}"</p>
      <button class="ghost icon" aria-label="Dismiss" on.click={@refusal = none}>
        <Icon name={icons.x}/>
      </button>
    </div>
  }
  if @uncopied is some(address) {
    <dialog.Dialog
      aria-label="Your link"
      on.close={@uncopied = none}
      on.keydown={undo_keys.hear_key(event)}
    >
      <label>
        "This browser wouldn't copy the link, so copy it from here."
        <input readonly autofocus value={address}/>
      </label>
      <footer><button class="primary" on.click={@uncopied = none}>"Done"</button></footer>
    </dialog.Dialog>
  }
}
