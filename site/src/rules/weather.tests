import random
import ./moisture { Moisture }
import ./samples { row }
import ./strand { Lie, Root, Strand }

// Returns how much water dripped.
fn leave_out(edit coat: Coat, season: Season, rounds: Int) -> Int {
  weather = Weather(coat)
  var rng = random.new(1), dripped = 0
  for _ in 0..rounds {
    dripped += weather.work_on(edit coat, season, edit rng).sum(drop => Int(drop.amount))
  }

  dripped
}

test "snow melts and binds neighbors into a lock, which freezes and then drips" {
  var coat = row([0.0, 20.0])
  coat.moisture.fill(Moisture { snow: 500 })
  expect leave_out(edit coat, :winter, 29) == 0
  expect coat.clumps().is_empty()

  expect leave_out(edit coat, :winter, 2) == 0
  expect coat.clumps() == [[0, 1]] and not coat.moisture[0].is_frozen()

  expect leave_out(edit coat, :winter, 19) == 0
  expect coat.moisture[0] == Moisture { snow: 450, water: 30, ice: 20 }

  expect leave_out(edit coat, :winter, 161) == 70
  expect coat.moisture[1] == Moisture { snow: 289, water: 56, ice: 120 }
}

test "a strand with no neighbor dries and never freezes" {
  var coat = row([0.0, 200.0], water: 60)
  expect leave_out(edit coat, :winter, 60) == 0
  expect coat.moisture == [Moisture {}, Moisture {}] and coat.clumps().is_empty()
}

test "water seeps from a snowy strand to its neighbor, on either side" {
  snowy = each(0, 1)
  var coat = row([0.0, 50.0])
  coat.moisture[snowy] = Moisture { snow: 10, water: 85 }
  expect leave_out(edit coat, :winter, 1) == 0
  expect coat.moisture[snowy].water == 84 and coat.moisture[1 - snowy].water == 1
}

test "a frozen lock lasts all winter, and thaws and falls apart in spring" {
  var coat = row([0.0, 20.0], water: 80)
  _ = leave_out(edit coat, :winter, 1000)
  expect coat.clumps() == [[0, 1]] and coat.moisture[0].is_frozen()
  _ = leave_out(edit coat, :spring, 100)
  expect coat.clumps().is_empty() and coat.moisture == [Moisture {}, Moisture {}]
}

test "a lock falls apart just when none of its strands has water or ice" {
  (water, ice, holder) = (each(0, 1), each(0, 1), each(0, 1))
  var coat = row([0.0, 20.0], water: 50)
  coat.join(0, 1)
  coat.moisture.fill(Moisture {})
  coat.moisture[holder] = Moisture { water, ice }
  _ = leave_out(edit coat, :winter, 1)
  expect coat.locks.are_together(0, 1) == (water + ice > 0)
}

test "no lock forms on the underside of his tummy" {
  var coat = Coat([0.0, 10.0].map(x => Strand(Root { part: :tummy, at: xy(x, -200.0) }, 60.0, Lie {
    angle: 1.5,
  })))

  coat.moisture.fill(Moisture { snow: 500 })
  _ = leave_out(edit coat, :winter, 200)
  expect coat.clumps().is_empty() and coat.moisture[0] == Moisture { snow: 300 }
}

test "a strand that's wet neither before a round nor after it doesn't join" {
  var coat = row([0.0, 20.0], water: 80)
  coat.moisture[0].water = 29
  _ = leave_out(edit coat, :spring, 1)
  expect coat.moisture[0].water == 29
  expect coat.clumps().is_empty()
}
