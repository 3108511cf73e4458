import ./helpers { at, reef_with, steps }

test "an edit that would leave a square dry, or rubble on coral, changes nothing" {
  (tool, square, flaw) = each(
    (Tool.add_rubble, "C3", Flaw.dry),
    (Tool.add_rubble, "E3", Flaw.dry),
    (Tool.floor(1), "C4", Flaw.dry),
    (Tool.add_coral, "C4", Flaw.rubble_on_coral),
    (Tool.add_rubble, "F4", Flaw.rubble_on_coral),
  )
  var design = steps().design
  expect design.apply(tool, at(square)) == flaw and design == steps().design
}

test "each tool changes just what it's for" {
  (before, tool, after) = each(
    ("5oo", Tool.floor(3), "3oo"),
    ("2*", Tool.floor(1), "1*"),
    ("5ooo", Tool.add_rubble, "5oooo"),
    ("4oo", Tool.remove_rubble, "4o"),
    ("4*", Tool.remove_rubble, "4*"),
    ("1", Tool.add_coral, "1*"),
    ("3*", Tool.remove_coral, "3"),
    ("3o", Tool.remove_coral, "3o"),
  )
  var design = Design { squares: reef_with(before).squares, goal: 3 }
  expect design.apply(tool, 0) is none and design.squares == reef_with(after).squares
}

test "a saved design that breaks a limit can't be read" {
  saved = json.encode(steps().design)
  expect json.try_decode<Design>(saved) == steps().design
  (good, bad) = each(
    (`"goal":2`, `"goal":64`),
    (`"floor":5`, `"floor":6`),
    (`"rubble":1`, `"rubble":2`),
    (`"rubble":0,"has_coral":true`, `"rubble":1,"has_coral":true`),
    (`[`, `[{"floor":5},`),
  )
  expect json.try_decode<Design>(saved.replace(good, bad)) is none
}
