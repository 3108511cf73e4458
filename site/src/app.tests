import test_tabs { open_tab, role }

with test_tabs

test "the page opens on a map" {
  tab = open_tab("/")
  expect tab.is_visible(role(:img, "Map of the reef"))
}
