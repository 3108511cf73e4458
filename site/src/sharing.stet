// The Share button, and the dialog that gives a drawn reef's address.
import browser
import icons { Icon }
import ./address
import ./collection
import ./drafting
import ./play
import ./progress
import ./rules/shared_reef { SharedReef }
import ./sheet { Sheet }

// Whether the reef that's being tried or drawn can be shared.
pub live readiness = progress.readiness(play.draft_on_trial else drafting.draft)

live shareable: SharedReef? = if @readiness is :ready(shared) { shared } else { none }

var is_offering = false

task withdraw_offer {
  run while @is_offering and @shareable is none

  @is_offering = false
}

pub view ShareButton(...button) {
  fn share() {
    collection.put_first(@shareable else return)
    @is_offering = true
  }

  <button disabled={@shareable is none} on.click={share()} ...>
    <Icon name={icons.share_2}/>"Share"
  </button>
}

pub view ShareDialog() {
  if @is_offering and @shareable is some(shared) { <Offer shared={shared}/> }
}

view Offer(shared: SharedReef) {
  var notice = ""
  live link = address.of(:drawn(shared))
  live whole_address = "{window.origin}{@link}"

  task clear_notice {
    restart on @whole_address

    @notice = ""
  }

  action copy_address() {
    skip if running

    // Another tab may have changed the reef since Share listed it.
    collection.put_first(shared)
    is_copied = await Clipboard.write(@whole_address)
    @notice = if is_copied {
      "Copied."
    } else {
      "This browser wouldn't copy it, so copy it by hand."
    }
  }

  <Sheet title="Share your reef" on.close={@is_offering = false}>
    <p>
      "Whoever opens this address can play " <strong><bdi>{shared.draft.name}</bdi></strong>
      ", and try to beat your par of {shared.par()}."
    </p>
    <textarea readonly aria-label="Address" value={@whole_address}></textarea>
    <footer>
      <p role="status">{@notice}</p>
      <a class="button" href={@link} on.click={@is_offering = false}>"Open it"</a>
      <button class="primary" autofocus on.click={copy_address()}>"Copy address"</button>
    </footer>
  </Sheet>
}
