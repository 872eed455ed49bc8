import math { pi }
import random
import ./geometry { xy }
import ./moisture { Moisture }
import ./samples { row }

// This passes rightward through a strand at 0, and falls short of one at 20.
const sweep = Movement { from: xy(-400.0, -270.0), to: xy(-35.0, -270.0) }

fn two_locks() -> Coat {
  var coat = row([0.0, 20.0, 200.0, 220.0])
  coat.moisture.fill(Moisture { snow: 200, water: 50, ice: 40 })
  coat.join(0, 1)
  coat.join(2, 3)
  coat
}

test "a comb splits and wrings out the lock that it meets, and leaves the ice and other locks" {
  var coat = two_locks()
  fallen = comb(edit coat, sweep)
  expect coat.clumps() == [[2, 3]]
  expect coat.moisture[1] == Moisture { ice: 40 } and coat.moisture[2].water == 50
  expect fallen.sum(piece => Int(piece.amount)) == 500
  expect coat.strands[0].lie.angle.is_near(0.0, 0.01) and coat.strands[1].lie.angle == pi / 2.0
}

test "a hand turns the fur and knocks off some snow, but splits nothing" {
  var coat = two_locks(), rng = random.new(1)
  fallen = ruffle(edit coat, sweep, edit rng)
  expect coat.clumps() == [[0, 1], [2, 3]]
  expect fallen.map(piece => Int(piece.amount)) == [89]
  expect coat.strands[0].lie.angle.abs() <= 0.8
}

test "a tap with the comb splits a lock, and doesn't turn its fur" {
  var coat = two_locks()
  _ = comb(edit coat, Movement.tap(xy(0.0, -270.0)))
  expect coat.clumps() == [[2, 3]] and coat.strands[0].lie.angle == pi / 2.0
}

test "a stroke turns the fur as far in many small moves as in one" {
  var at_once = row([0.0]), by_steps = row([0.0])
  _ = comb(edit at_once, Movement { from: xy(0.0, -270.0), to: xy(20.0, -270.0) })
  for x in 0..20 {
    _ = comb(edit by_steps, Movement { from: xy(F64(x), -270.0), to: xy(F64(x + 1), -270.0) })
  }

  expect by_steps.strands[0].lie.angle.is_near(at_once.strands[0].lie.angle, 1e-9)
}

test "a stroke finds a strand just if it passes within 46 of one of its two joints" {
  // The joints are at heights of 280 and 260.
  y = each(-327.0, -325.0, -215.0, -213.0)
  movement = Movement { from: xy(-100.0, y), to: xy(100.0, y) }
  expect movement.strands_in(row([0.0])).has(0) == (-326.0 < y < -214.0)
}

test "a hand leaves the fur curled, and a comb straightens it" {
  var coat = row([200.0, 0.0]), rng = random.new(1)
  _ = ruffle(edit coat, sweep, edit rng)
  expect coat.strands[1].lie.curl.abs() > 0.5
  _ = comb(edit coat, sweep)
  expect coat.strands[1].lie.curl.abs() < 0.001
}
