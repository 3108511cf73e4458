// The address names the reef, so that it can be shared, and so that Back works.
import router
import ./rules/reef_code { code_of, read_code }
import ./rules/uncharted { ReefNumber }
import ./rules/venue { Venue }

// A drawn reef is in the fragment, which a browser doesn't send to the server.
pub fn of(venue: Venue) -> Href {
  match venue {
    :numbered(number) => "?reef={number}"
    :drawn(shared) => "/#drawn={code_of(shared)}"
  }
}

live code: Text? = router.fragment().strip_prefix("drawn=")

// It's none if the address names no reef.
pub live reef: Venue? = if @code is some(code) {
  read_code(code).map(shared => Venue.drawn(shared))
} else {
  ReefNumber.of(router.query("reef")?.to_int() else 0).map(number => Venue.numbered(number))
}

pub live is_damaged = @code is not none and @reef is none
