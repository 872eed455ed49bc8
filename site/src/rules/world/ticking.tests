import ../body { Part }
import ../chance { scatter }
import ../samples { one_stroke }

test "he starts with snow and frozen locks, and if he's left alone the snow sets off a shake" {
  var world = World(3)
  coat = world.monster.coat
  expect 10_000 < coat.snow() < 25_000
  expect coat.clumps().count(lock => coat.has_icicle(lock)) >= 10

  while world.monster.shake.stage == :calm and world.seconds() < 120.0 { world.advance() }
  expect 20.0 < world.seconds() < 60.0
  run(edit world, 7)
  expect world.monster.shake.stage == :calm and world.monster.coat.snow() < 15_000
}

fn play_at_random(edit world: World, edit rng: Rng) {
  from = xy(0.0, -400.0) + scatter(edit rng, 420.0)
  movement = Movement { from, to: from + scatter(edit rng, 200.0) }
  match rng.below(100) {
    0 => world.bounce()
    1 => world.groom(:comb, movement, one_stroke)
    2..=5 => world.groom(:hand, movement, one_stroke)
    6..=10 => world.throw_snowball(from)
    else => {}
  }
}

fn check_roots_and_lengths(planted: Coat, monster: Monster) {
  for i, strand in planted.strands {
    curve = monster.coat.strands[i].curve()
    expect curve.root == monster.pose.frame(strand.root.part).place(strand.root.at)
    length = (curve.inner - curve.root).length()
      + (curve.outer - curve.inner).length()
      + (curve.tip - curve.outer).length()
    expect length.is_near(strand.length, 1e-6)
  }
}

// Returns how many locks have formed or grown.
fn check_new_locks(before: Coat, after: Coat) -> Int {
  grown =
    after.clumps().filter(lock => lock.any(other => not before.locks.are_together(lock[0], other)))
  for lock in grown {
    expect lock.all(strand => after.moisture[strand].water >= 30)
    expect lock.any(
      a => lock.any(b => not before.locks.are_together(a, b) and gap(after, a, b) <= 26.0)
    )
  }

  grown.size
}

fn check_parted_locks(before: Coat, after: Coat) {
  for lock in before.clumps() {
    if lock.all(other => after.locks.are_together(lock[0], other)) { continue }
    expect lock.all(strand => after.moisture[strand].water + after.moisture[strand].ice == 0)
  }
}

fn gap(coat: Coat, first: Int, second: Int) -> F64 {
  (a, b) = (coat.strands[first].curve(), coat.strands[second].curve())
  var least = F64.infinity()
  for here in [a.outer, a.tip] {
    for there in [b.outer, b.tip] { least = min(least, (here - there).length()) }
  }

  least
}

test "the rules hold at every tick of half a minute's wild play" {
  set_time_limit(120s)
  seed = each(1..4)
  var world = World(seed), rng = random.new(seed), joins = 0, shakes = 0
  planted = copy world.monster.coat
  for _ in 0..1800 {
    play_at_random(edit world, edit rng)
    before = copy world.monster
    world.advance()
    check_roots_and_lengths(planted, world.monster)
    check_parted_locks(before.coat, world.monster.coat)
    joins += check_new_locks(before.coat, world.monster.coat)
    if before.shake.stage is :winding_up(_) and world.monster.shake.stage is :shaking(first, _) {
      expect Part.all.all(part => before.coat.snow_on(part) <= before.coat.snow_on(first))
      shakes += 1
    }
  }

  expect joins > 20 and shakes >= 2
}
