// The page as a whole.
import test_tabs
import ./tabs { open_page }

with test_tabs

test "random play never panics" {
  set_time_limit(120s)
  tab = open_page("/?reef={each(1, 9, 500)}")
  tab.run_random_steps(60)
}

test "random drawing never panics" {
  set_time_limit(120s)
  tab = open_page("/?reef=1&draft=drawing")
  tab.run_random_steps(60)
}
