// The twelve charted reefs. notation.stet says how to read their drawings.
import ./chart { Chart }
import ./notation { read_reef, read_route }

pub const charts: List<Chart> = [
  Chart {
    name: "First Light",
    note: "The terns need dry land, and the numbers are depths. Send swells to wash the rubble onto the shoal.",
    goal: 3,
    route: read_route("W2"),
    reef: read_reef("""
      5    5    5    5    5    5    5    5    5
      5    5    4    4    4    3    4*   4    5
      5    4    2o   2    1    2    3    3*   5
      4    3    2o   2    1    1    2    3    4
      5    4    2o   2    1    2    3*   4    5
      5    5    4    4*   4    4    4    5    5
      5    5    5    5    5    5    5    5    5
      """),
  },
  Chart {
    name: "Two Winds",
    note: "A small swell slips over water that trips a bigger one. Try more than one side.",
    goal: 3,
    route: read_route("S1 W2"),
    reef: read_reef("""
      5    5    5    5    5    5    5    5    5
      5    5    5    4    4    4    5    5    5
      5    5    4    3    2    3    4    5    5
      5    4    3    2o   1    1    3    4    5
      5    5    4ooo 3    1    2o   4    5    5
      5    5    5    4    4    4    5    5    5
      5    5    5    5    5    5    5    5    5
      """),
  },
  Chart {
    name: "Coral Garden",
    note: "Rubble can fly over living coral, but must never land on it.",
    goal: 3,
    route: read_route("E2 W3"),
    reef: read_reef("""
      5    5    5    5    5    5    5    5    5
      5    5    4*   4    4    4    5    5    5
      5    4    4    3    3    2o   4    5    5
      4    4    3oo  2    1    1    3o   4    5
      5    4    4oo  3    3*   2o   4    4    5
      5    5    5    4    4*   4    4    5    5
      5    5    5    5    5    5    5    5    5
      """),
  },
  Chart {
    name: "The Lee",
    note: "A lane breaks only once, so whatever trips it shelters all that lies behind.",
    goal: 3,
    route: read_route("N2 S1 W3"),
    reef: read_reef("""
      5    5    5    5    5    5    5    5    5
      5    5    4ooo 4o   4    4oo  4    5    5
      5    4*   4    3o   2    2    4    4    5
      5    4    3    2    1    1    3    4    5
      5    4    4    3o   2o   2*   4    4    5
      5    5    5    4    4    4    4    5    5
      5    5    5    5    5    5    5    5    5
      """),
  },
  Chart {
    name: "Ring Reef",
    note: "The rubble is out on the rim. Bring it in across the lagoon.",
    goal: 4,
    route: read_route("N3 S2 W1"),
    reef: read_reef("""
      5    5    5    4    4    4    5    5    5
      5    5    4    3    3oo  3oo  4oo  5    5
      5    4    3    4    4    4*   3    4    5
      5    3o   4    2    1    2    4    3    5
      5    4    3    4*   1    4o   3    4    5
      5    5    4*   3    3oo  3oo  4    5    5
      5    5    5    4    4    4    5    5    5
      """),
  },
  Chart {
    name: "Long Spit",
    note: "Dry land trips every swell. Take care not to knock down what you've built.",
    goal: 4,
    route: read_route("E2 E1 W3 S3"),
    reef: read_reef("""
      5    5    5    5    5    5    4    4    4
      5    5    5    5    4    4    3    3    4
      5    5    4    4*   3    2    2    3*   4oo
      5    4    4    2o   1    1    3    4oo  5
      4    3oo  2o   2*   1    3    4    5    5
      4    3    3    4    4o   4    5    5    5
      4o   4    4ooo 5    5    5    5    5    5
      """),
  },
  Chart {
    name: "Horseshoe",
    note: "You won't need all the rubble, so let the sea have some.",
    goal: 5,
    route: read_route("N1 E3 W1 S2"),
    reef: read_reef("""
      5    5    4    4    4    4    4*   5    5
      5    4    3oo  3    3    3*   3    4    5
      4*   3    4    4    4    4    4ooo 5    5
      4    3    4    2o   1    2    4    5    5
      4    3o   4    1    2o   1    4o   5    5
      5    4o   3    4oo  4    4    3    4o   5
      5    5    4*   3    3oo  3    4    5    5
      """),
  },
  Chart {
    name: "The Narrows",
    note: "A square that's two meters deep takes two units of rubble to dry out.",
    goal: 5,
    route: read_route("N2 W3 E1 E3 S3"),
    reef: read_reef("""
      5    5    5    5    5    5    5    5    5
      4o   4    4ooo 4    5    4    4o   4    4
      4*   3*   3o   4    4*   4    3    3o   4
      4    3    2    2o   1    2o   2    3oo  4
      4    3    3    4    1    4    3    3o   4
      4o   4*   4    4o   4    4    4    4    4
      5    5    5    4oo  4o   4    5    5    5
      """),
  },
  Chart {
    name: "Dogleg",
    note: "Rubble that's too deep for one swell may be within reach of a bigger one.",
    goal: 5,
    route: read_route("N2 S3 E1 N3 W3"),
    reef: read_reef("""
      5    4*   4*   4o   5    5    5    5    5
      5    4    3    3    4    5    5    5    5
      5    4oo  3oo  2    3    4    4    5    5
      5    5    4o   2o   1    1    3    4    5
      5    5    4    4    1    2*   2    3    4
      5    5    5    4ooo 4    3*   3    3o   4
      5    5    5    5    5    4oo  4    4o   4oo
      """),
  },
  Chart {
    name: "Old Crater",
    note: "The rim trips the big swells early. Look for the lanes that get through.",
    goal: 6,
    route: read_route("E3 N3 S1 S3 E2"),
    reef: read_reef("""
      5    5    4    4o   4    4    4*   5    5
      5    4    3oo  3*   2    3    3o   4oo  5
      4*   3    4    4    4o   4o   4    3oo  4o
      4*   2    4    1    2    1    4    2o   4
      4    3    4    2    1    2    4    3oo  4oo
      5    4o   3    4    4*   4    3o   4    5
      5    5    4o   3o   3    3    4    5    5
      """),
  },
  Chart {
    name: "Compass Rose",
    note: "Four arms, and each of them is in the way of something.",
    goal: 6,
    route: read_route("E3 N1 S2 W3 N2 W3"),
    reef: read_reef("""
      5    5    5    4o   3    4    5    5    5
      5    5    4oo  4    2*   4*   4    5    5
      4ooo 4o   4    3o   1    3    4    4oo  4
      3o   3o   2    1    1    1    2    3    3
      4*   4oo  4*   3o   2    3    4    4    4o
      5    5    4    4ooo 2    4o   4    5    5
      5    5    5    4    3*   4    5    5    5
      """),
  },
  Chart {
    name: "Tern Atoll",
    note: "The whole colony is waiting. Give them a home.",
    goal: 7,
    route: read_route("N3 E2 N2 W1 W3 S3"),
    reef: read_reef("""
      5    4    4    3    3    3    4o   4    5
      4oo  4    3    4    4    4ooo 3    4    4
      4*   3*   4o   2o   1    2    4*   3o   4
      3oo  4    4oo  1    2    1    4o   4o   3
      4    3    4    2o   1    2*   4o   3    4o
      4    4    3    4ooo 4*   4    3    4    4o
      5    4    4    3    3oo  3    4    4    5
      """),
  },
]
