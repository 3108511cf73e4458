// The address names the reef, so that it can be shared, and so that Back works.
import router
import ./rules/reef_code { code_of, read_code }
import ./rules/shared_reef { SharedReef }
import ./rules/uncharted { ReefNumber }
import ./rules/venue { Venue }

// The reefs that an address can name. A trial has no address of its own, and is only a screen.
pub type Destination = numbered(ReefNumber) | drawn(SharedReef)

pub fn Destination.venue(self) -> Venue {
  match self {
    :numbered(number) => :numbered(number)
    :drawn(shared) => :drawn(shared)
  }
}

// The draft's screens keep the reef in the address, so that it can still be copied after a reload.
pub type Screen = playing | drawing | trial

pub live screen = Screen.from_name(router.query("draft") else "") else :playing

// A drawn reef is in the fragment, which a browser doesn't send to the server.
pub fn of(reef: Destination, screen: Screen = :playing) -> Href {
  match (reef, screen) {
    (:numbered(number), :playing) => "?reef={number}"
    (:numbered(number), _) => "?reef={number}&draft={screen.name}"
    (:drawn(shared), :playing) => "/#drawn={code_of(shared)}"
    (:drawn(shared), _) => "?draft={screen.name}#drawn={code_of(shared)}"
  }
}

pub fn go_to(screen: Screen) {
  if @reef is some(reef) and screen != @screen { router.push(of(reef, screen: screen)) }
}

live code: Text? = router.fragment().strip_prefix("drawn=")

// It's none if the address names no reef.
pub live reef: Destination? = if @code is some(code) {
  read_code(code).map(shared => Destination.drawn(shared))
} else {
  ReefNumber.of(router.query("reef")?.to_int() else 0).map(number => Destination.numbered(number))
}

pub live is_damaged = @code is not none and @reef is none
