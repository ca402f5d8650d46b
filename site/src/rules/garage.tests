import ./stops

test "when teammates stop together, the second waits until the first has left" {
  var plan = Plan(5, :m1, :m2)
  stops.add(edit plan, :first, 1, :h1)
  stops.add(edit plan, :second, 1, :h2)
  var garage = Garage(plan)
  expect garage.serve(:second, 80_000, 2500)
    == Visit { seat: :second, lap: 1, arrives: 80_000, starts: 80_000, leaves: 82_500 }
  expect garage.serve(:first, 81_000, 2500)
    == Visit { seat: :first, lap: 1, arrives: 81_000, starts: 82_500, leaves: 85_000 }
}

test "a car that's laps ahead can't have a set until its teammate has finished with it" {
  var plan = Plan(8, :m1, :m2)
  stops.add(edit plan, :second, 1, :s1)
  stops.add(edit plan, :second, 2, :h2)
  stops.add(edit plan, :first, 3, :s1)
  var garage = Garage(plan)
  garage.wave_by(:first)
  garage.wave_by(:first)

  // S1 is on the rack, but the second car has yet to run its lap on it.
  expect not garage.can_go_on(:first)
  _ = garage.serve(:second, 300_000, 2500)
  expect not garage.can_go_on(:first)
  _ = garage.serve(:second, 400_000, 2500)
  expect garage.can_go_on(:first)
  expect garage.serve(:first, 240_000, 2500).starts == 402_500
}
