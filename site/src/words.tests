import ./rules/game { Game }
import ./rules/helpers { reef_with }
import ./rules/prospect { prospect_of }

const westerly = Swell { side: :west, size: :small }

test "a warning names every coral that would be buried" {
  reef = reef_with("2o 3* 5 5 5 5 5 5 5  5 2o 3*")
  expect describe_danger(prospect_of(Game(reef, 3), westerly))
    == "It would bury the coral at B1 and C2!"
}

test "a square that's level with the water is called dry" {
  reef = reef_with("2o 2oo 2ooo 5 5 5 5 5 5  1o")
  expect describe_row(reef, 0)
    .starts_with("A1 1 deep, 1 rubble; B1 dry, 2 rubble; C1 dry, 3 rubble;")
  expect describe_lane(reef, westerly, 1)
    == "The 2 m wave breaks at A2, which is dry land, and throws 1 unit to B2."
}

expect describe_lane(reef_with("5 5 5 5 5 5 5 5 2o"), westerly, 0)
  == "The 2 m wave breaks at I1, which is 1 m deep, and throws 1 unit off the map."
