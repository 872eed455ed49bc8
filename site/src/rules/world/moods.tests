import ../body { Part }
import ../samples { one_stroke }

test "a bounce is heard once, and so is the ice that it cracks" {
  var world = World(3)
  world.bounce()
  run(edit world, 1)
  expect world.take_cues() == Set.of([Cue.leap, Cue.landing, Cue.crack])
  run(edit world, 1)
  expect world.take_cues().is_empty()
}

test "spared a shake, he's relieved for long enough to be read, whatever the child does next" {
  var world = World(3)
  wind_up(edit world, snowballs: 8)
  comb_bare(edit world)
  while world.monster.shake.stage is :winding_up(_) { world.advance() }

  world.bounce()
  world.throw_snowball(Part.tummy.center)
  for _ in 0..120 {
    world.groom(:comb, over_his_head, one_stroke)
    expect world.monster.shake.stage == :calm and world.mood() == :relieved
    world.advance()
  }

  expect world.expression.smile > 0.5
  run(edit world, 1)
  expect world.mood() == :patient

  // A shake that has begun runs its course, and isn't a close call.
  wind_up(edit world, snowballs: 8)
  run(edit world, 2)
  comb_bare(edit world)
  world.advance()
  expect world.monster.shake.stage is :shaking(:tummy, _)
  while world.monster.shake.stage != :calm { world.advance() }
  expect world.mood() != :relieved
}

test "if one combing grants a wish and spares a shake, he says both in full" {
  var world = wishing_world(), thankful = 0, relieved = 0
  wind_up(edit world, snowballs: 8)
  comb_bare(edit world)
  for _ in 0..400 {
    if world.remark() is some(:thanks(_)) { thankful += 1 }
    if world.mood() == :relieved { relieved += 1 }
    world.advance()
  }

  expect (thankful, relieved) == (150, 150)
}

test "a refusal lasts long enough to be read, or until a bow is moved" {
  var world = World(3)
  coat = copy world.monster.coat
  world.tap_bow(coat.strands[coat.clumps()[0][0]].curve().outer)
  run(edit world, 2)
  world.tap_bow(xy(700.0, -600.0))
  expect world.remark() == :refusal(:in_lock)
  if each(false, true) { world.tap_bow(Part.left_leg.center) } else { run(edit world, 1) }
  expect world.remark() is none
}

test "\"All better!\" replaces his thanks, and lasts just as a refusal does" {
  var world = wishing_world()
  comb_bare(edit world)
  expect world.remark() == :thanks(:violet)
  world.take_back()
  for _ in 0..149 { world.advance() }
  expect world.remark() == :all_better
  if each(false, true) { world.tap_bow(Part.left_leg.center) } else { world.advance() }
  expect world.remark() is none
}
