import ./helpers { played }

test "every reef starts with no land and no buried coral, and its route builds its island" (
  number: ReefNumber,
) {
  set_time_limit(120s)
  chart = chart_for(number)
  expect largest_island(chart.reef).is_empty() and chart.new_game().outcome() == :building
  expect played(chart.new_game(), chart.route).outcome() == :nesting
}

test "a number always gives the same reef, and the next gives another" {
  expect chart_for(13) == chart_for(13)
  expect chart_for(13).reef != chart_for(14).reef
}

expect chart_for(12).name == "Tern Atoll"
