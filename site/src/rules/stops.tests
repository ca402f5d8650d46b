import ./plan { Clash }

fn summary(plan: Plan, seat: Seat) -> Text {
  plan.stints(seat).map(stint => "{stint.set.label}×{stint.laps()}").join(" ")
}

fn two_stops() -> Plan {
  var plan = Plan(20, :m1, :s1)
  add(edit plan, :first, 14, :s2)
  add(edit plan, :first, 6, :h1)
  plan
}

expect summary(two_stops(), :first) == "M1×6 H1×8 S2×6"
expect reach(two_stops(), :first, 6) == (1, 13)
expect reach(two_stops(), :first, 14) == (7, 19)

test "moving a stop trades laps between the stints beside it" {
  var plan = two_stops()
  move(edit plan, :first, 6, 13)
  expect summary(plan, :first) == "M1×13 H1×1 S2×6"
  move(edit plan, :first, 13, 1)
  expect summary(plan, :first) == "M1×1 H1×13 S2×6"
}

test "a stop can't be delayed into the laps when the teammate needs the set" {
  var plan = two_stops()
  add(edit plan, :second, 9, :m1)
  expect move(edit plan, :first, 6, 9) fails Clash.on_teammate(:m1, 10)
  move(edit plan, :first, 6, 8)
  expect summary(plan, :first) == "M1×8 H1×6 S2×6"
}

test "without its stop, a car stays out on the set that it had" {
  var plan = two_stops()
  remove(edit plan, :first, 14)
  expect summary(plan, :first) == "M1×6 H1×14"
}

test "if the teammate needs that set, the car has the later one from the start" {
  var plan = two_stops()
  add(edit plan, :second, 9, :m1)
  remove(edit plan, :first, 6)
  expect summary(plan, :first) == "H1×14 S2×6"
}

test "a stop stays if the teammate needs both sets" {
  var plan = two_stops()
  add(edit plan, :second, 9, :m1)
  add(edit plan, :second, 3, :s3)
  change_set(edit plan, :second, 1, :h1)
  expect remove(edit plan, :first, 6) fails Clash.on_teammate(:h1, 1)
  expect summary(plan, :first) == "M1×6 H1×8 S2×6"
}
