// The first car has M1 for laps 1 to 8 and then H1. The second has S1 throughout.
fn one_stop() -> Plan {
  var plan = Plan(20, :m1, :s1)
  plan.fit(:first, Stint { first: 9, last: 20, set: :h1 })
  plan
}

test "stints and stops are read from the laps" {
  plan = one_stop()
  expect plan.stints(:first)
    == [Stint { first: 1, last: 8, set: :m1 }, Stint { first: 9, last: 20, set: :h1 }]
  expect plan.stops(:first) == [8]
  expect plan.stops(:second).is_empty()
}

test "a set goes to the teammate only after a lap in the garage" {
  var plan = one_stop()
  expect plan.fit(:second, Stint { first: 5, last: 20, set: :m1 }) fails Clash.on_teammate(:m1, 4)
  expect plan.fit(:second, Stint { first: 9, last: 20, set: :m1 }) fails Clash.on_teammate(:m1, 8)
  plan.fit(:second, Stint { first: 10, last: 20, set: :m1 })
  expect plan.stops(:second) == [9]
}

test "a stop has to change the tires" {
  var plan = one_stop()
  expect plan.fit(:first, Stint { first: 9, last: 20, set: :m1 }) fails Clash.no_change(:m1)
}

test "a reused set keeps its wear, on the same car or the other" {
  var plan = one_stop()
  plan.fit(:second, Stint { first: 11, last: 13, set: :m1 })
  plan.fit(:first, Stint { first: 17, last: 20, set: :m1 })
  expect [1, 9, 11, 17, 21].map(lap => plan.laps_before(:m1, lap)) == [0, 8, 8, 11, 15]
}

test "the last stint follows the length of the race" {
  var plan = one_stop()
  plan.resize(30)
  expect plan.stints(:first).map(stint => stint.laps()) == [8, 22]
  plan.resize(8)
  expect plan.stints(:first).map(stint => stint.laps()) == [8]
}

test "a saved plan that has one set on both cars isn't read" {
  expect json.try_decode<Plan>(`{"first":["s1","s1"],"second":["s2","s2"]}`) is not none
  expect json.try_decode<Plan>(`{"first":["s1","s1"],"second":["s2","s1"]}`) is none
  expect json.try_decode<Plan>(`{"first":["s1","s1"],"second":["s2"]}`) is none
}
