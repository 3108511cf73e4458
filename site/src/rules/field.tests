import ./helpers { steps, steps_with_par }

test "a field's own text reads back as the draft that it came from" (field: Field, par: Par?) {
  draft = steps_with_par(par)
  expect field.read_into(draft, field.text_for(draft)) == draft
}

test "each field changes just its own part of the draft" {
  expect Field.name.read_into(steps(), " Stairs ") == steps(name: "Stairs")
  expect Field.par.read_into(steps(), " 30 ") == steps_with_par(30)
  expect Field.par.read_into(steps_with_par(30), " ") == steps()
  var harder = steps()
  harder.design.goal = 63
  expect Field.goal.read_into(steps(), "63") == harder
}
