import ./helpers { reef_with }

test "a prospect adds up every lane" {
  reef = reef_with("""
    3oo 5 2  5 5 5 5 5   5
    2o  5 3* 5 5 5 5 5   5
    5   5 5  5 5 5 5 4ooo 5
    1   2o
    """)
  prospect = prospect_of(Game(reef, 3), Swell { side: :west, size: :medium })
  expect (prospect.moved, prospect.swept_off, prospect.island_size) == (5, 2, 1)
  expect prospect.dried == [2] and prospect.buried == [11]
}
