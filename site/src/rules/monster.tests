import ./body { Part }
import ./geometry { xy }
import ./samples { loaded }

fn tick(edit monster: Monster) -> Outcome { monster.advance(_ => xy(0.0, 0.0)) }

test "the snowiest part swings the most and is bare before any other loses snow" {
  heaviest = Part.all[each(0..6)]
  var monster =
    Monster(loaded(Part.all.map(part => (part, if part == heaviest { 9001 } else { 9000 }))))
  var swings = List.filled(6, 0.0)
  while monster.coat.snow_on(heaviest) > 0 {
    _ = tick(edit monster)
    for i, part in Part.all {
      expect part == heaviest or monster.coat.snow_on(part) == 9000
      swings[i] = max(swings[i], monster.pose.frame(part).across.y.abs())
    }
  }

  expect Part.all.max_by(part => swings[Int(part)]) == heaviest
  while monster.shake.stage != :calm { _ = tick(edit monster) }
  expect monster.coat.snow() == 0
}

test "the ice cracks when he lands, and not before" {
  var monster = Monster(loaded([]))
  monster.coat.moisture[0].ice = 100
  monster.bounce.start()
  while tick(edit monster).landing is none { expect monster.coat.moisture[0].ice == 100 }
  expect monster.coat.moisture[0].ice == 55
}

test "a higher leap cracks more ice" {
  var monster = Monster(loaded([])), cracked = List<Size>()
  monster.coat.moisture[0].ice = 1_000
  while cracked.size < 3 {
    monster.bounce.start()
    cracked += tick(edit monster).shed.map(shard => shard.amount)
  }

  expect cracked == [45, 75, 120]
}
