fn run(edit world: World, seconds: Int) {
  for _ in 0..seconds * 60 { world.advance() }
}

test "he starts with snow and frozen locks, and if he's left alone the snow sets off a shake" {
  var world = World(3)
  coat = world.monster.coat
  expect 10_000 < coat.snow() < 25_000
  expect coat.clumps().count(lock => coat.is_frozen(lock)) >= 10

  while world.monster.shake.stage == :calm and world.seconds() < 120.0 { world.advance() }
  expect 20.0 < world.seconds() < 60.0
  run(edit world, 7)
  expect world.monster.shake.stage == :calm and world.monster.coat.snow() < 15_000
}

test "a bounce is heard once, and so is the ice that it cracks" {
  var world = World(3)
  world.bounce()
  run(edit world, 1)
  expect world.take_cues() == Set.of([Cue.leap, Cue.landing, Cue.crack])
  run(edit world, 1)
  expect world.take_cues().is_empty()
}
