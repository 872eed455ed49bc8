import ./body { Part }
import ./geometry { angle_of, from_angle, xy }
import ./samples { loaded }
import ./strand { Lie, Root, Strand }

fn tick(edit monster: Monster) -> Outcome { monster.advance(_ => xy(0.0, 0.0)) }

test "the snowiest part swings the most and is bare before any other loses snow" {
  heaviest = Part.all[each(0..Part.all.size)]
  var monster =
    Monster(loaded(Part.all.map(part => (part, if part == heaviest { 9001 } else { 9000 }))))
  var swings = List.filled(6, 0.0)
  while monster.coat.snow_on(heaviest) > 0 {
    _ = tick(edit monster)
    for i, part in Part.all {
      expect part == heaviest or monster.coat.snow_on(part) == 9000
      swings[i] = max(swings[i], monster.pose.frame(part).across.y.abs())
    }
  }

  expect Part.all.max_by(part => swings[Int(part)]) == heaviest
  while monster.shake.stage != :calm { _ = tick(edit monster) }
  expect monster.coat.snow() == 0
}

test "the ice cracks when he lands, and not before" {
  var monster = Monster(loaded([]))
  monster.coat.moisture[0].ice = 100
  monster.bounce.start()
  while tick(edit monster).landing is none { expect monster.coat.moisture[0].ice == 100 }
  expect monster.coat.moisture[0].ice == 55
}

test "a higher leap cracks more ice" {
  var monster = Monster(loaded([])), cracked = List<Size>()
  monster.coat.moisture[0].ice = 1_000
  while cracked.size < 3 {
    monster.bounce.start()
    cracked += tick(edit monster).shed.map(shard => shard.amount)
  }

  expect cracked == [45, 75, 120]
}

// How far from straight out a strand on a part's edge points, on average, as that part is shaken.
fn slant_in_shake(part: Part, side: Vector) -> F64 {
  at = part.center + (side * part.radii).rotate(from_angle(part.tilt))
  outward = part.slope(at)
  var monster = Monster(Coat([Strand(Root { part, at }, 60.0, Lie { angle: angle_of(outward) })]))
  monster.coat.moisture[0].snow = 40_000
  var pointing = xy(0.0, 0.0)
  while monster.coat.snow() > 0 {
    _ = tick(edit monster)
    if monster.posture.frenzy() < 0.9 { continue }
    (curve, out) = (monster.coat.strands[0].curve(), monster.pose.frame(part).turn(outward))
    pointing += xy(out.dot(curve.tip - curve.root), out.cross(curve.tip - curve.root))
  }

  angle_of(pointing).abs()
}

test "the fur at the end of a shaken arm flies straight out" {
  expect slant_in_shake(:right_arm, xy(0.0, 1.0)) < 0.1
}

test "the fur flies outward all round any part that's shaken" {
  // The swing itself makes it lag a little.
  expect slant_in_shake(Part.all[each(0..Part.all.size)], from_angle(F64(each(0..8)) * 0.785)) < 0.3
}
