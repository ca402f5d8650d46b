test "a car needs the whole margin to pass" {
  pace = each(80_200, 80_201)
  var traffic = Traffic(800, false)
  _ = traffic.run(:moreau, 0, 81_000)
  run = traffic.run(:okafor, 500, pace)
  expect (run.ends, run.held_by) == if pace == 80_200 { (80_700, none) } else { (81_400, :moreau) }
}

test "a car that could pass the head of a train is held by its tail" {
  var traffic = Traffic(800, false)
  _ = traffic.run(:moreau, 0, 82_000)
  _ = traffic.run(:tanaka, 400, 81_500)
  run = traffic.run(:okafor, 800, 81_000)
  expect run.ends == 82_800 and run.held_by == :tanaka
}

test "a caution closes the gaps, and nobody passes" {
  var traffic = Traffic(0, true)
  expect traffic.run(:moreau, 0, 85_000).ends == 110_000
  expect traffic.run(:okafor, 9000, 80_000).ends == 110_400
  expect traffic.run(:walsh, 30_000, 80_000).ends == 122_000
}
