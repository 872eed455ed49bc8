import ./samples { loaded, row }

test "each part's snow is a share of the load that sets him off" {
  tally = Tally(loaded([(:head, 4_000), (:right_leg, 10_399)]))
  expect tally.load == 35 and tally.snowiest == :right_leg
  expect tally.loads.filter(((_, load)) => load > 0) == [(:head, 10), (:right_leg, 25)]
  expect Tally(loaded([])).snowiest is none
}

test "a lock has one icicle however many of its strands are frozen, and a loose strand has none" {
  var coat = row([0.0, 20.0, 100.0, 120.0, 200.0, 300.0, 400.0], water: 50)
  coat.join(0, 1)
  coat.join(2, 3)
  for strand in [0, 1, 4, 5] { coat.moisture[strand].ice = 20 }
  coat.moisture[6].ice = 19
  expect Tally(coat).locks == 2 and Tally(coat).icicles == 1
}

test "any ice is frost on a loose strand, and none is in a lock" {
  (ice, strand) = (each(0, 1, 19, 120), each(0..3))
  var coat = row([0.0, 20.0, 100.0], water: 50)
  coat.join(0, 1)
  coat.moisture[strand].ice = ice
  expect Tally(coat).has_frost == (ice > 0 and strand == 2)
}

test "a part isn't named as the snowiest until it shows 1%" {
  expect Tally(loaded([(:left_leg, 300)])).snowiest is none
  tally = Tally(loaded([(:left_leg, 400)]))
  expect tally.snowiest == :left_leg and tally.loads.has((:left_leg, 1))
  expect Tally(loaded(Part.all.map(part => (part, 399)))).snowiest is none
}
