// Combs a part's locks out one at a time, and checks that only the last stroke is thanked.
import math { pi }
import ../body { Part }
import ../bows { Bow, knot_on }
import ../samples { Antics, lay, one_stroke }
import ../tally { Tally }
import ../wish { Way, Wish, locks_on }

fn untangle(edit world: World, part: Part) {
  while locks_on(world.monster.coat, part) > 0 {
    expect world.remark() is none
    coat = world.monster.coat
    lock = coat.clumps().filter(lock => coat.strands[lock[0]].root.part == part)[0]
    at = coat.strands[lock[0]].curve().outer
    world.groom(:comb, Movement.tap(at), one_stroke)
  }
}

test "he thanks a comb, a bounce and a style in turn, each with a bow and ten points of spring" {
  var world = wishing_world()
  before = worth(world.monster.coat)
  for y in [-450.0, -350.0, -250.0] {
    world.groom(:hand, Movement { from: xy(-250.0, y), to: xy(250.0, y) }, one_stroke)
  }

  expect world.bows == Bows() and world.wishes.percent() == 0
  untangle(edit world, :tummy)
  expect world.remark() == :thanks(:violet) and world.bows.boxed() == [:blue, :green, :violet]
  expect world.thaw.percent() == (before - worth(world.monster.coat)) / 3_000 + 10
  expect world.take_cues().has(:cheer) and world.mood() == :excited

  for _ in 0..299 {
    world.groom(:comb, Movement { from: xy(0.0, -300.0), to: xy(0.0, -200.0) }, one_stroke)
    world.advance()
    expect world.wishes.standing is none and world.bows.all.size == 3
  }

  world.advance()
  expect world.wishes.standing == :lose_ice
  while world.bows.all.size == 3 {
    tally = Tally(world.monster.coat)
    expect tally.icicles > 0 or tally.has_frost
    world.bounce()
    world.advance()
  }

  landed = Tally(world.monster.coat)
  expect world.monster.bounce.height == 0.0 and landed.icicles == 0 and not landed.has_frost
  run(edit world, 5)
  expect world.wishes.standing == :style(:head, :up)

  // A tap turns no strand, so it leaves just as many lying up.
  tap = Movement.tap(xy(0.0, -720.0))
  groomer = each(Groomer.hand, Groomer.comb)
  for (count, bows) in [(73, 4), (74, 5)] {
    lay(edit world.monster.coat, :head, count, -pi / 2.0)
    world.groom(groomer, tap, one_stroke)
    expect world.bows.boxed().size == bows
  }
}

test "a comb or a hand can give any part any style" {
  set_time_limit(120s)
  (part, way) = (Part.all[each(0..Part.all.size)], Way.all[each(0..wish.Way.all.size)])
  groomer = each(Groomer.hand, Groomer.comb)
  var world = World(3)
  lay(edit world.monster.coat, part, 0, way.direction.y.atan2(way.direction.x))
  wait_for(edit world, :style(part, way))
  for lane in -7..=7 {
    middle = part.center + way.direction.perpendicular() * (F64(lane) * 45.0)
    movement = Movement { from: middle - way.direction * 320.0, to: middle + way.direction * 320.0 }
    world.groom(groomer, movement, one_stroke)
  }

  expect world.bows.all.size == 3
}

test "a wish stands through a shake" {
  var world = wishing_world()
  wind_up(edit world, snowballs: 8)
  while world.monster.shake.stage != :calm { world.advance() }
  expect world.wishes.standing == :untangle(:tummy) and world.wishes.since == 300
}

fn bring_spring_to(edit world: World, percent: Size) {
  world.thaw.count(Shed {
    form: :snow,
    amount: percent * 3_000,
    at: xy(0.0, 0.0),
    velocity: xy(0.0, 0.0),
  })
}

test "in spring, a wish that comes true by itself ends with no thanks, even as he leaps" {
  var world = World(3)
  wish = each(Wish.lose_ice, Wish.untangle(:tummy))
  wait_for(edit world, wish)
  bring_spring_to(edit world, 100)
  while world.wishes.standing == wish {
    if wish == :lose_ice and ice_on(world).all(specks => specks < 25) { world.bounce() }
    world.advance()
  }

  expect wish.left_to_do(world.monster.coat) == 0 and world.remark() is none
  run(edit world, 5)
  expect world.bows == Bows() and world.wishes.standing is not none
}

test "with 12 bows he gives no more, but a wish still brings spring, and he goes on wishing" {
  var world = wishing_world()
  for _ in 0..10 { _ = world.bows.add() }
  for x in [-150.0, -90.0, 90.0, 150.0] { world.tap_bow(xy(x, -60.0)) }
  world.tap_bow(xy(0.0, -170.0))
  bows = copy world.bows
  expect bows.boxed().size == 7

  // What's combed off him isn't enough by itself.
  bring_spring_to(edit world, 90)
  if each(false, true) { bring_spring_to(edit world, 5) }
  untangle(edit world, :tummy)
  expect world.remark() == :thanks(none) and world.bows == bows
  expect world.thaw.percent() == 100 and world.take_cues().has(:spring)
  run(edit world, 5)
  expect world.wishes.standing is not none
  world.bring_back_winter()
  expect world.bows == bows
}

test "a leap that lands 15 seconds after the child left wins its bow, but spring waits" {
  var world = World(3)
  wait_for(edit world, :lose_ice)
  for edit held in world.monster.coat.moisture { held.ice = min(held.ice, 30) }
  world.bounce()
  world.age_play(900)
  run(edit world, 1)
  expect world.bows.all.size == 3 and world.thaw.percent() == 0
}

const high_on_tummy = xy(60.0, -400.0)

test "a bow stays on through ice, a shake, leaps and a comb, and its strand never notices" {
  set_time_limit(120s)
  var world = World(3), bare = World(3), has_frozen = false, has_shaken = false
  world.tap_bow(high_on_tummy)
  worn = copy world.bows
  strand = worn.all[0].strand else panic("he refused it")
  for tick in 0..1500 {
    if tick % 100 == 0 and tick < 1000 {
      world.throw_snowball(high_on_tummy)
      bare.throw_snowball(high_on_tummy)
    }

    if tick is 1300 | 1301 | 1360 {
      world.bounce()
      bare.bounce()
    }

    world.advance()
    bare.advance()
    coat = world.monster.coat
    if coat.has_icicle(coat.locks.mates_of(strand)) { has_frozen = true }
    if world.monster.shake.stage is :shaking(:tummy, _) { has_shaken = true }
  }

  comb_bare(edit world)
  comb_bare(edit bare)
  expect has_frozen and has_shaken and world.monster == bare.monster
  world.bring_back_winter()

  // The combing has won him a third.
  expect world.bows.all == worn.all + [Bow { ribbon: :violet, strand: none }]
}

fn knot_of(world: World, bow: Int) -> Vector {
  knot_on(world.monster.coat.strands[world.bows.all[bow].strand else panic("it's in the box")])
}

test "in any pose, a tap on a bow takes it off" (antics: Antics) {
  var world = antics.world()
  comb_bare(edit world)
  before = copy world.bows
  world.tap_bow(world.monster.pose.frame(:tummy).place(xy(0.0, -190.0)))
  expect world.bows.boxed() == before.boxed()[1..]
  run(edit world, 1)
  world.tap_bow(knot_of(world, 0))
  expect world.bows == before
}
