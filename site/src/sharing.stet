// The Share button, and the dialog that gives a drawn reef's address.
import browser
import icons { Icon }
import ./address
import ./collection
import ./rules/shared_reef { SharedReef }
import ./sheet { Sheet }

var offered: SharedReef? = none

// `reef` is none until the draft has been won.
pub view ShareButton(reef: SharedReef?, ...button) {
  fn share() {
    shared = reef else return
    collection.put_first(shared)
    @offered = shared
  }

  <button disabled={reef is none} on.click={share()} ...>
    <Icon name={icons.share_2}/>"Share"
  </button>
}

pub view ShareDialog() {
  if @offered is some(shared) { <Offer shared={shared}/> }
}

view Offer(shared: SharedReef) {
  var notice = ""
  live link = address.of(:drawn(shared))
  live whole_address = "{window.origin}{@link}"

  action copy_address() {
    skip if running

    is_copied = await Clipboard.write(@whole_address)
    @notice = if is_copied {
      "Copied."
    } else {
      "This browser wouldn't copy it, so copy it by hand."
    }
  }

  <Sheet title="Share your reef" on.close={@offered = none}>
    <p>
      "Whoever opens this address can play " <strong><bdi>{shared.draft.name}</bdi></strong>
      ", and try to beat your par of {shared.par()}."
    </p>
    <textarea readonly aria-label="Address" value={@whole_address}></textarea>
    <footer>
      <p role="status">{@notice}</p>
      <a class="button" href={@link} on.click={@offered = none}>"Open it"</a>
      <button class="primary" autofocus on.click={copy_address()}>"Copy address"</button>
    </footer>
  </Sheet>
}
