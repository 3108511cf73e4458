import ./uncharted { ReefNumber, chart_for }

test "a name is trimmed, and has 1 to 30 characters of any script" {
  expect name_from("\u{3000} Île <b>&#%?+ 🐢\u{a0}") == "Île <b>&#%?+ 🐢"
  expect name_from("") is none and name_from(" \u{3000}") is none
  character = each("a", "礁", "🐢", "e\u{301}", "की", "👩\u{200d}🔬")
  expect name_from(character) == character
  expect name_from(" {character.repeat(30)} ") == character.repeat(30)
  expect name_from(character.repeat(31)) is none
}

test "a copy of any numbered reef starts as that reef does" {
  chart = chart_for(ReefNumber(each(1..=20)))
  expect Draft.copy_of(chart).design.new_game() == chart.new_game()
}
