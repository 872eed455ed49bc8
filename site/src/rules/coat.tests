import math { pi }
import random { Rng }
import ./chance { between, scatter }
import ./grooming { Movement }
import ./samples { hanging_at, one_stroke, row }
import ./world { World }

fn settle(edit coat: Coat) {
  for _ in 0..200 { coat.sway(Pose.still(), _ => xy(0.0, 0.0)) }
}

test "two strands join just when they're touching and both wet" {
  (gap, first_water, second_water) = (each(25.0, 27.0), each(29, 30), each(29, 30))
  var coat = row([0.0, gap])
  coat.moisture[0].water = first_water
  coat.moisture[1].water = second_water
  coat.join(0, 1)
  expect coat.locks.are_together(0, 1) == (gap == 25.0 and first_water == 30 and second_water == 30)
}

test "a tip that only meets another strand's outer joint touches it" {
  // The second hangs a link lower, so tips, and outer joints, are over 31 apart.
  (gap, first) = (each(25.0, 27.0), each(0, 1))
  lower = Strand(Root { part: :tummy, at: xy(gap, -280.0) }, 60.0, Lie { angle: pi / 2.0 })
  var coat = Coat([hanging_at(0.0), lower])
  coat.moisture.fill(Moisture { water: 50 })
  coat.join(first, 1 - first)
  expect coat.locks.are_together(0, 1) == (gap == 25.0)
}

test "wet neighbors that have been parted don't join" {
  var coat = row([0.0, 20.0], water: 50)
  coat.stroke(0, Lie { angle: pi }, 1.0, xy(0.0, 0.0))
  coat.stroke(1, Lie { angle: 0.0 }, 1.0, xy(0.0, 0.0))
  settle(edit coat)
  coat.join(0, 1)
  expect coat.clumps().is_empty()
}

test "a lock with a dry strand in it takes in no more" {
  var coat = row([0.0, 20.0, 40.0], water: 50)
  coat.join(0, 1)
  coat.moisture[0].water = 0
  coat.join(1, 2)
  expect coat.clumps() == [[0, 1]]
}

test "a lock stops growing before its tips can't meet" {
  var coat = row([0.0, 25.0, 50.0, 75.0], water: 50)
  for strand in 0..3 { coat.join(strand, strand + 1) }
  expect coat.clumps() == [[0, 1, 2]]
  settle(edit coat)
  tips = coat.strands.map(strand => strand.curve().tip.x)
  expect tips[2] - tips[0] < 12.0 and tips[3].is_near(75.0, 0.01)
}

test "an arm's fur doesn't stick to his tummy's" {
  var coat = Coat([hanging_at(0.0), hanging_at(5.0, part: :left_arm)])
  coat.moisture = [Moisture { water: 50, snow: 7 }, Moisture { water: 50, snow: 20 }]
  coat.join(0, 1)
  expect coat.clumps().is_empty()
  expect Part.all.map(part => coat.snow_on(part)) == [0, 0, 7, 20, 0, 0] and coat.snow() == 27
}

test "snow, water and ice each weigh a strand down" {
  var coat = row([0.0, 200.0])
  coat.moisture[1] = each(Moisture { snow: 300 }, Moisture { water: 90 }, Moisture { ice: 90 })
  for strand in 0..2 { coat.stroke(strand, Lie { angle: 0.0 }, 1.0, xy(0.0, 0.0)) }
  settle(edit coat)
  expect coat.strands[1].curve().tip.y > coat.strands[0].curve().tip.y + 5.0
}

fn check_at_rest(coat: Coat) {
  for strand in coat.strands { expect strand.tip_velocity().length() < 0.1 }
}

// A lock's tips are on one line. They're only as far apart along it as their roots and their
// lengths make them, give or take a tip that droops.
fn check_closed(coat: Coat) {
  for lock in coat.clumps() {
    spine = coat.spine_of(lock)
    strands = lock.map(member => coat.strands[member])
    for a in strands {
      expect (a.curve().tip - spine.tip).cross(spine.heading).abs() < 20.0
      for b in strands {
        stagger = (a.root.at - b.root.at).length() + (a.length - b.length).abs()
        expect (a.curve().tip - b.curve().tip).length() < stagger + 40.0
      }
    }
  }
}

// His coat in still air, ten seconds after a hand has gone up one side of him and down the other.
fn ruffled_coat() -> Coat {
  var world = World(3)
  world.groom(:hand, Movement { from: xy(-100.0, -100.0), to: xy(-100.0, -850.0) }, one_stroke)
  world.groom(:hand, Movement { from: xy(100.0, -850.0), to: xy(100.0, -100.0) }, one_stroke)
  var coat = copy world.monster.coat
  for _ in 0..3 { settle(edit coat) }
  coat
}

test "his locks come to rest after he's ruffled" { check_at_rest(ruffled_coat()) }

test "his locks are still closed after he's ruffled" { check_closed(ruffled_coat()) }

// Up to eight neighbors, as short as his legs' or as long as his tummy's, joined if they touch.
fn wet_patch(edit rng: Rng) -> Coat {
  usual_length = between(edit rng, 46.0, 84.0)
  var coat = Coat(List.filled_by(rng.between(2, 8), _ => {
    root = Root { part: :tummy, at: scatter(edit rng, 31.0) }
    Strand(root, usual_length * between(edit rng, 0.8, 1.2), Lie { angle: pi / 2.0 })
  }))

  coat.moisture.fill(Moisture { water: 30 })
  for second in 0..coat.strands.size {
    for first in 0..second { coat.join(first, second) }
  }

  coat
}

fn check_lock_settles(seed: Int) {
  var rng = random.new(seed)
  var coat = wet_patch(edit rng)
  for strand in 0..coat.strands.size {
    coat.moisture[strand] = Moisture {
      snow: rng.below(400),
      water: rng.below(100),
      ice: rng.below(121),
    }

    lie = Lie { angle: between(edit rng, -9.0, 9.0), curl: between(edit rng, -0.7, 0.7) }
    coat.stroke(strand, lie, 1.0, scatter(edit rng, 100.0))
  }

  for _ in 0..3 { settle(edit coat) }
  check_at_rest(coat)
  check_closed(coat)
}

test "however its strands are stroked, flung and weighed down, a lock closes and rests" (
  seed: u16,
) {
  check_lock_settles(seed)
}

test "a heavy lock that's stood on end doesn't nod for ever" { check_lock_settles(60_641) }

test "a lock lies midway between its strands' ways, and each goes back to its own once it's split" {
  var coat = row([0.0, 20.0], water: 30)
  coat.join(0, 1)
  coat.moisture.fill(Moisture {})
  coat.stroke(0, Lie { angle: pi * 1.25 }, 1.0, xy(0.0, 0.0))
  coat.stroke(1, Lie { angle: pi * -0.25 }, 1.0, xy(0.0, 0.0))
  settle(edit coat)
  for strand in coat.strands {
    expect (strand.curve().tip - xy(10.0, -359.0)).length() < 3.0
  }

  coat.split(0)
  settle(edit coat)
  expect coat.strands[0].curve().tip.x < -40.0 and coat.strands[1].curve().tip.x > 60.0
}

test "a lock droops under its ice" {
  var coat = row([0.0, 20.0, 200.0, 220.0], water: 30)
  coat.join(0, 1)
  coat.join(2, 3)
  for strand in 0..4 { coat.stroke(strand, Lie { angle: 0.0 }, 1.0, xy(0.0, 0.0)) }
  for strand in 2..4 { coat.moisture[strand].ice = 120 }
  settle(edit coat)
  expect coat.strands[3].curve().tip.y > coat.strands[1].curve().tip.y + 4.0
}
