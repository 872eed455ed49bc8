import math { pi }
import ./body { Part }
import ./bows { Bow, knot_on }
import ./chance { scatter }
import ./geometry { from_angle }
import ./samples { Antics, lay, leaping_world, one_stroke }
import ./strand { Lie }
import ./tally { Tally }
import ./wish { Way, Wish, locks_on, strands_lying }

fn run(edit world: World, seconds: Int) {
  for _ in 0..seconds * 60 { world.advance() }
}

test "he starts with snow and frozen locks, and if he's left alone the snow sets off a shake" {
  var world = World(3)
  coat = world.monster.coat
  expect 10_000 < coat.snow() < 25_000
  expect coat.clumps().count(lock => coat.has_icicle(lock)) >= 10

  while world.monster.shake.stage == :calm and world.seconds() < 120.0 { world.advance() }
  expect 20.0 < world.seconds() < 60.0
  run(edit world, 7)
  expect world.monster.shake.stage == :calm and world.monster.coat.snow() < 15_000
}

test "a bounce is heard once, and so is the ice that it cracks" {
  var world = World(3)
  world.bounce()
  run(edit world, 1)
  expect world.take_cues() == Set.of([Cue.leap, Cue.landing, Cue.crack])
  run(edit world, 1)
  expect world.take_cues().is_empty()
}

const over_his_head = Movement { from: xy(-300.0, -730.0), to: xy(300.0, -730.0) }

// What his coat is worth toward spring, which is 300,000 away.
fn worth(coat: Coat) -> Int {
  coat.moisture.sum(held => Int(held.snow) + held.water * 2 + held.ice * 5)
}

test "whatever is ruffled or combed off him brings spring nearer, until it snows again" {
  var world = World(3)
  before = worth(world.monster.coat)
  world.groom(each(Groomer.hand, Groomer.comb), over_his_head, one_stroke)
  expect world.thaw.percent() == (before - worth(world.monster.coat)) / 3_000
  expect world.thaw.percent() > 0
  world.bring_back_winter()
  expect world.thaw == Thaw()
}

fn play_at_random(edit world: World, edit rng: Rng) {
  from = xy(0.0, -400.0) + scatter(edit rng, 420.0)
  movement = Movement { from, to: from + scatter(edit rng, 200.0) }
  match rng.below(100) {
    0 => world.bounce()
    1 => world.groom(:comb, movement, one_stroke)
    2..=5 => world.groom(:hand, movement, one_stroke)
    6..=10 => world.throw_snowball(from)
    else => {}
  }
}

fn check_roots_and_lengths(planted: Coat, monster: Monster) {
  for i, strand in planted.strands {
    curve = monster.coat.strands[i].curve()
    expect curve.root == monster.pose.frame(strand.root.part).place(strand.root.at)
    length = (curve.inner - curve.root).length()
      + (curve.outer - curve.inner).length()
      + (curve.tip - curve.outer).length()
    expect length.is_near(strand.length, 1e-6)
  }
}

// Returns how many locks have formed or grown.
fn check_new_locks(before: Coat, after: Coat) -> Int {
  grown =
    after.clumps().filter(lock => lock.any(other => not before.locks.are_together(lock[0], other)))
  for lock in grown {
    expect lock.all(strand => after.moisture[strand].water >= 30)
    expect lock.any(
      a => lock.any(b => not before.locks.are_together(a, b) and gap(after, a, b) <= 26.0)
    )
  }

  grown.size
}

fn check_parted_locks(before: Coat, after: Coat) {
  for lock in before.clumps() {
    if lock.all(other => after.locks.are_together(lock[0], other)) { continue }
    expect lock.all(strand => after.moisture[strand].water + after.moisture[strand].ice == 0)
  }
}

fn gap(coat: Coat, first: Int, second: Int) -> F64 {
  (a, b) = (coat.strands[first].curve(), coat.strands[second].curve())
  var least = F64.infinity()
  for here in [a.outer, a.tip] {
    for there in [b.outer, b.tip] { least = min(least, (here - there).length()) }
  }

  least
}

test "the rules hold at every tick of half a minute's wild play" {
  set_time_limit(120s)
  seed = each(1..4)
  var world = World(seed), rng = random.new(seed), joins = 0, shakes = 0
  planted = copy world.monster.coat
  for _ in 0..1800 {
    play_at_random(edit world, edit rng)
    before = copy world.monster
    world.advance()
    check_roots_and_lengths(planted, world.monster)
    check_parted_locks(before.coat, world.monster.coat)
    joins += check_new_locks(before.coat, world.monster.coat)
    if before.shake.stage is :winding_up(_) and world.monster.shake.stage is :shaking(first, _) {
      expect Part.all.all(part => before.coat.snow_on(part) <= before.coat.snow_on(first))
      shakes += 1
    }
  }

  expect joins > 20 and shakes >= 2
}

// The most that any of these strands lies away from a stroke's direction, as the child sees them.
fn widest_stray(coat: Coat, strands: [Int], movement: Movement) -> F64 {
  along = movement.to - movement.from
  strays = strands.map(i => {
    seen = coat.strands[i].skin.turn(from_angle(coat.strands[i].lie.angle))
    along.cross(seen).atan2(along.dot(seen)).abs()
  })

  strays.max() else panic("the stroke missed him")
}

test "the fur of a raised arm goes the way that it's combed" {
  var world = leaping_world()
  from = world.monster.pose.frame(:right_arm).place(Part.right_arm.center)
  movement = Movement { from, to: from + xy(200.0, 0.0) }
  found = movement.strands_in(world.monster.coat)
  world.groom(:comb, movement, one_stroke)
  expect widest_stray(world.monster.coat, found, movement) < 0.01
}

// Whether he feels a snowball that lands at this moment.
fn feels_snowball(take world: World, target: Vector) -> Bool {
  world.feelings = Feelings()
  world.snowballs = [Snowball { target, ticks_flown: 15 }]
  world.fly_snowballs()
  world.feelings.reaction_at(world.ticks) == :surprised
}

test "he feels a snowball between the eyes as he leaps" {
  world = leaping_world()
  expect feels_snowball(world, world.monster.pose.frame(:head).place(xy(0.0, -610.0)))
}

test "in any pose, his fur goes the way that it's stroked" (antics: Antics, part: Part, angle: u8) {
  var combed = antics.world()
  var ruffled = copy combed
  middle = combed.monster.pose.frame(part).place(part.center)
  movement = Movement { from: middle, to: middle + from_angle(F64(angle)) * 200.0 }
  found = movement.strands_in(combed.monster.coat)
  combed.groom(:comb, movement, one_stroke)
  expect widest_stray(combed.monster.coat, found, movement) < 0.01

  // A hand sends each strand up to 0.8 astray.
  ruffled.groom(:hand, movement, one_stroke)
  expect widest_stray(ruffled.monster.coat, found, movement) < 0.81
}

test "in any pose, he feels a snowball anywhere on his face or fur" (antics: Antics) {
  world = antics.world()
  var rng = random.new(antics.ticks)
  for part in Part.all {
    for _ in 0..20 {
      spot = part.center + (scatter(edit rng, 0.9) * part.radii).rotate(from_angle(part.tilt))
      expect feels_snowball(world, world.monster.pose.frame(part).place(spot))
    }
  }

  expect not feels_snowball(world, xy(700.0, -600.0))
}

// The snow that each strand gains from a snowball that lands at this moment.
fn snow_gained(world: World, target: Vector) -> List<Int> {
  var hit = World { ..world, snowballs: [Snowball { target, ticks_flown: 15 }] }
  hit.fly_snowballs()
  (before, after) = (world.monster.coat.moisture, hit.monster.coat.moisture)
  List.filled_by(before.size, i => Int(after[i].snow) - before[i].snow)
}

test "a snowball on his nose sticks" { expect snow_gained(World(3), xy(0.0, -575.0)).sum() > 4_950 }

// Whether a point of his head, as he stands still, is on his face as that's drawn.
fn is_bare(spot: Vector) -> Bool { ((spot - xy(0.0, -578.0)) / xy(150.0, 110.0)).length() < 1.0 }

test "in any pose, a snowball anywhere on him sticks, in his beard if it's on his face" (
  antics: Antics,
) {
  world = antics.world()
  var rng = random.new(antics.ticks)
  for part in Part.all {
    for _ in 0..if part == :head { 100 } else { 10 } {
      spot = part.center + (scatter(edit rng, 1.0) * part.radii).rotate(from_angle(part.tilt))
      target = world.monster.pose.frame(part).place(spot)
      gains = snow_gained(world, target)

      // Rounding loses less than a speck for each strand that shares it.
      expect 5_000 - gains.count(gain => gain > 0) < gains.sum() <= 5_000
      is_on_face = is_bare(world.monster.pose.frame(:head).place_back(target))
      for i, strand in world.monster.coat.strands {
        if gains[i] == 0 { continue }
        if is_on_face {
          expect strand.root.part == :head and strand.root.at.y > -500.0
        } else {
          expect (strand.base() - target).length() <= 58.0
        }
      }
    }
  }

  expect snow_gained(world, xy(700.0, -600.0)).sum() == 0
}

fn ice_on(world: World) -> List<Size> { world.monster.coat.moisture.map(held => held.ice) }

test "in any pose, no stroke of the comb adds an icicle, or changes his ice" (antics: Antics) {
  var world = antics.world(), rng = random.new(antics.ticks)
  ice = ice_on(world)
  for _ in 0..30 {
    before = Tally(world.monster.coat)
    from = xy(0.0, -450.0) + scatter(edit rng, 420.0)
    world.groom(:comb, Movement { from, to: from + scatter(edit rng, 200.0) }, one_stroke)
    after = Tally(world.monster.coat)
    expect after.icicles <= before.icicles and after.icicles <= after.locks
    expect ice_on(world) == ice
  }
}

fn comb_bare(edit world: World) {
  for row in 0..25 {
    y = F64(row) * -36.0
    world.groom(:comb, Movement { from: xy(-500.0, y), to: xy(500.0, y) }, one_stroke)
  }
}

test "combed all over, he keeps all his ice as frost until the second landing" {
  var world = World(3)
  ice = ice_on(world)
  comb_bare(edit world)
  tally = Tally(world.monster.coat)
  expect (tally.locks, tally.icicles) == (0, 0) and ice_on(world) == ice

  for _ in 0..2 { world.bounce() }
  while world.monster.bounce.is_moving() {
    expect Tally(world.monster.coat).has_frost
    world.advance()
  }

  expect not Tally(world.monster.coat).has_frost and ice_on(world).all(specks => specks == 0)
}

fn wind_up(edit world: World, snowballs: Int) {
  for _ in 0..snowballs { world.throw_snowball(Part.tummy.center) }
  for _ in 0..17 { world.advance() }
  expect world.monster.shake.stage is :winding_up(_)
}

test "spared a shake, he's relieved for long enough to be read, whatever the child does next" {
  var world = World(3)
  wind_up(edit world, snowballs: 8)
  comb_bare(edit world)
  while world.monster.shake.stage is :winding_up(_) { world.advance() }

  world.bounce()
  world.throw_snowball(Part.tummy.center)
  for _ in 0..120 {
    world.groom(:comb, over_his_head, one_stroke)
    expect world.monster.shake.stage == :calm and world.mood() == :relieved
    world.advance()
  }

  expect world.expression.smile > 0.5
  run(edit world, 1)
  expect world.mood() == :patient

  // A shake that has begun runs its course, and isn't a close call.
  wind_up(edit world, snowballs: 8)
  run(edit world, 2)
  comb_bare(edit world)
  world.advance()
  expect world.monster.shake.stage is :shaking(:tummy, _)
  while world.monster.shake.stage != :calm { world.advance() }
  expect world.mood() != :relieved
}

test "left for six minutes he shakes and wishes, but spring and bows wait for a child" {
  set_time_limit(120s)
  var world = World(3), shakes = 0, wishes = 0, stood = 0
  for _ in 0..6 * 60 * 60 {
    was_shaking = world.monster.shake.stage is :shaking(_, _)
    world.advance(watched: Part.tummy.center)
    if was_shaking and world.monster.shake.stage == :calm { shakes += 1 }
    stood = if world.wishes.standing is none { 0 } else { stood + 1 }
    if stood == 1 { wishes += 1 }
    expect stood <= 60 * 60 and world.remark() is none
  }

  expect shakes >= 3 and world.thaw.percent() == 0
  expect wishes == 6 and world.bows == Bows()

  while world.monster.shake.stage != :calm { world.advance() }
  wind_up(edit world, snowballs: 9)
  run(edit world, 7)
  expect world.monster.shake.order.first() == :tummy and world.thaw.percent() >= 15
}

table Deed       | is_play: Bool {
  ruffle         | true
  comb           | true
  throw          | true
  throw_wide     | true
  bounce         | true
  ruffle_the_air | false
  comb_the_air   | false
  snow_again     | false
  watch          | false
  move_bow       | false
  oops           | false
}

fn Deed.do_to(self, edit world: World) {
  in_the_air = Movement { from: xy(700.0, -600.0), to: xy(700.0, -300.0) }
  on_his_bib = Movement { from: xy(0.0, -450.0), to: xy(0.0, -300.0) }
  match self {
    :ruffle => world.groom(:hand, on_his_bib, one_stroke)
    :comb => world.groom(:comb, on_his_bib, one_stroke)
    :throw => world.throw_snowball(on_his_bib.from)
    :throw_wide => world.throw_snowball(in_the_air.from)
    :bounce => world.bounce()
    :ruffle_the_air => world.groom(:hand, in_the_air, one_stroke)
    :comb_the_air => world.groom(:comb, in_the_air, one_stroke)
    :snow_again => world.bring_back_winter()
    :watch => {}
    :move_bow => world.tap_bow(Part.left_leg.center)
    :oops => world.take_back()
  }
}

// Whether a clod that came off him now would bring spring nearer.
fn would_count(take world: World) -> Bool {
  before = world.thaw.percent()
  world.cast_off(
    [Shed { form: :snow, amount: 3_000, at: xy(0.0, 0.0), velocity: xy(0.0, 0.0) }],
    burst: 0.0,
  )
  world.thaw.percent() > before
}

type Pause = Int where 0 <= it <= 16
type Visit = List<(Deed, Pause)> where it.size <= 3

test "what comes off him counts just within 15 seconds of a child's play" (visit: Visit) {
  set_time_limit(120s)
  var world = World(3), last_played: Int? = none
  expect not would_count(world)
  for (deed, seconds) in visit {
    deed.do_to(edit world)
    if deed.is_play { last_played = world.ticks }
    run(edit world, seconds)
    expect would_count(world) == (last_played is some(tick) and world.ticks - tick < 15 * 60)
  }
}

test "each kind of play counts until the last tick of its 15 seconds" {
  set_time_limit(120s)
  deed = Deed.all[each(0..Deed.all.size)]
  var world = World(3)
  deed.do_to(edit world)
  for _ in 0..899 { world.advance(watched: Part.tummy.center) }
  expect would_count(world) == deed.is_play
  world.advance()
  expect not would_count(world)
}

fn knot_of(world: World, bow: Int) -> Vector {
  knot_on(world.monster.coat.strands[world.bows.all[bow].strand else panic("it's in the box")])
}

const high_on_tummy = xy(60.0, -400.0)

test "a bow stays on through ice, a shake, leaps and a comb, and its strand never notices" {
  set_time_limit(120s)
  var world = World(3), bare = World(3), has_frozen = false, has_shaken = false
  world.tap_bow(high_on_tummy)
  worn = copy world.bows
  strand = worn.all[0].strand else panic("he refused it")
  for tick in 0..1500 {
    if tick % 100 == 0 and tick < 1000 {
      world.throw_snowball(high_on_tummy)
      bare.throw_snowball(high_on_tummy)
    }

    if tick is 1300 | 1301 | 1360 {
      world.bounce()
      bare.bounce()
    }

    world.advance()
    bare.advance()
    coat = world.monster.coat
    if coat.has_icicle(coat.locks.mates_of(strand)) { has_frozen = true }
    if world.monster.shake.stage is :shaking(:tummy, _) { has_shaken = true }
  }

  comb_bare(edit world)
  comb_bare(edit bare)
  expect has_frozen and has_shaken and world.monster == bare.monster
  world.bring_back_winter()

  // The combing has won him a third.
  expect world.bows.all == worn.all + [Bow { ribbon: :violet, strand: none }]
}

test "in any pose, a tap on a bow takes it off" (antics: Antics) {
  var world = antics.world()
  comb_bare(edit world)
  before = copy world.bows
  world.tap_bow(world.monster.pose.frame(:tummy).place(xy(0.0, -190.0)))
  expect world.bows.boxed() == before.boxed()[1..]
  run(edit world, 1)
  world.tap_bow(knot_of(world, 0))
  expect world.bows == before
}

test "a refusal lasts long enough to be read, or until a bow is moved" {
  var world = World(3)
  coat = copy world.monster.coat
  world.tap_bow(coat.strands[coat.clumps()[0][0]].curve().outer)
  run(edit world, 2)
  world.tap_bow(xy(700.0, -600.0))
  expect world.remark() == :refusal(:in_lock)
  if each(false, true) { world.tap_bow(Part.left_leg.center) } else { run(edit world, 1) }
  expect world.remark() is none
}

// He's five seconds in, and wants his tummy untangled.
fn wishing_world() -> World {
  var world = World(3)
  for _ in 0..299 { world.advance() }
  expect world.wishes.standing is none
  world.advance()
  expect world.wishes.standing == :untangle(:tummy)
  world
}

// Combs a part's locks out one at a time, and checks that only the last stroke is thanked.
fn untangle(edit world: World, part: Part) {
  while locks_on(world.monster.coat, part) > 0 {
    expect world.remark() is none
    coat = world.monster.coat
    lock = coat.clumps().filter(lock => coat.strands[lock[0]].root.part == part)[0]
    at = coat.strands[lock[0]].curve().outer
    world.groom(:comb, Movement.tap(at), one_stroke)
  }
}

test "he thanks a comb, a bounce and a style in turn, each with a bow and ten points of spring" {
  var world = wishing_world()
  before = worth(world.monster.coat)
  for y in [-450.0, -350.0, -250.0] {
    world.groom(:hand, Movement { from: xy(-250.0, y), to: xy(250.0, y) }, one_stroke)
  }

  expect world.bows == Bows() and world.wishes.percent() == 0
  untangle(edit world, :tummy)
  expect world.remark() == :thanks(:violet) and world.bows.boxed() == [:blue, :green, :violet]
  expect world.thaw.percent() == (before - worth(world.monster.coat)) / 3_000 + 10
  expect world.take_cues().has(:cheer) and world.mood() == :excited

  for _ in 0..299 {
    world.groom(:comb, Movement { from: xy(0.0, -300.0), to: xy(0.0, -200.0) }, one_stroke)
    world.advance()
    expect world.wishes.standing is none and world.bows.all.size == 3
  }

  world.advance()
  expect world.wishes.standing == :lose_ice
  while world.bows.all.size == 3 {
    tally = Tally(world.monster.coat)
    expect tally.icicles > 0 or tally.has_frost
    world.bounce()
    world.advance()
  }

  landed = Tally(world.monster.coat)
  expect world.monster.bounce.height == 0.0 and landed.icicles == 0 and not landed.has_frost
  run(edit world, 5)
  expect world.wishes.standing == :style(:head, :up)

  // A tap turns no strand, so it leaves just as many lying up.
  tap = Movement.tap(xy(0.0, -720.0))
  groomer = each(Groomer.hand, Groomer.comb)
  for (count, bows) in [(73, 4), (74, 5)] {
    lay(edit world.monster.coat, :head, count, -pi / 2.0)
    world.groom(groomer, tap, one_stroke)
    expect world.bows.boxed().size == bows
  }
}

fn wait_for(edit world: World, wish: Wish) {
  while world.wishes.standing != wish {
    // This skips to the end of the wish or the pause.
    world.ticks += 3_600
    world.advance()
  }
}

test "a comb or a hand can give any part any style" {
  set_time_limit(120s)
  (part, way) = (Part.all[each(0..Part.all.size)], Way.all[each(0..Way.all.size)])
  groomer = each(Groomer.hand, Groomer.comb)
  var world = World(3)
  lay(edit world.monster.coat, part, 0, way.direction.y.atan2(way.direction.x))
  wait_for(edit world, :style(part, way))
  for lane in -7..=7 {
    middle = part.center + way.direction.perpendicular() * (F64(lane) * 45.0)
    movement = Movement { from: middle - way.direction * 320.0, to: middle + way.direction * 320.0 }
    world.groom(groomer, movement, one_stroke)
  }

  expect world.bows.all.size == 3
}

fn bring_spring_to(edit world: World, percent: Size) {
  world.thaw.count(Shed {
    form: :snow,
    amount: percent * 3_000,
    at: xy(0.0, 0.0),
    velocity: xy(0.0, 0.0),
  })
}

test "in spring, a wish that comes true by itself ends with no thanks, even as he leaps" {
  var world = World(3)
  wish = each(Wish.lose_ice, Wish.untangle(:tummy))
  wait_for(edit world, wish)
  bring_spring_to(edit world, 100)
  while world.wishes.standing == wish {
    if wish == :lose_ice and ice_on(world).all(specks => specks < 25) { world.bounce() }
    world.advance()
  }

  expect wish.left_to_do(world.monster.coat) == 0 and world.remark() is none
  run(edit world, 5)
  expect world.bows == Bows() and world.wishes.standing is not none
}

test "with 12 bows he gives no more, but a wish still brings spring, and he goes on wishing" {
  var world = wishing_world()
  for _ in 0..10 { _ = world.bows.add() }
  for x in [-150.0, -90.0, 90.0, 150.0] { world.tap_bow(xy(x, -60.0)) }
  world.tap_bow(xy(0.0, -170.0))
  bows = copy world.bows
  expect bows.boxed().size == 7

  // What's combed off him isn't enough by itself.
  bring_spring_to(edit world, 90)
  if each(false, true) { bring_spring_to(edit world, 5) }
  untangle(edit world, :tummy)
  expect world.remark() == :thanks(none) and world.bows == bows
  expect world.thaw.percent() == 100 and world.take_cues().has(:spring)
  run(edit world, 5)
  expect world.wishes.standing is not none
  world.bring_back_winter()
  expect world.bows == bows
}

test "a wish stands through a shake" {
  var world = wishing_world()
  wind_up(edit world, snowballs: 8)
  while world.monster.shake.stage != :calm { world.advance() }
  expect world.wishes.standing == :untangle(:tummy) and world.wishes.since == 300
}

test "a leap that lands 15 seconds after the child left wins its bow, but spring waits" {
  var world = World(3)
  wait_for(edit world, :lose_ice)
  for edit held in world.monster.coat.moisture { held.ice = min(held.ice, 30) }
  world.bounce()
  world.age_play(900)
  run(edit world, 1)
  expect world.bows.all.size == 3 and world.thaw.percent() == 0
}

test "if one combing grants a wish and spares a shake, he says both in full" {
  var world = wishing_world(), thankful = 0, relieved = 0
  wind_up(edit world, snowballs: 8)
  comb_bare(edit world)
  for _ in 0..400 {
    if world.remark() is some(:thanks(_)) { thankful += 1 }
    if world.mood() == :relieved { relieved += 1 }
    world.advance()
  }

  expect (thankful, relieved) == (150, 150)
}

fn across(part: Part) -> Movement {
  Movement { from: part.center - xy(40.0, 0.0), to: part.center + xy(40.0, 0.0) }
}

type Move =
  | stroke(part: Part, groomer: Groomer)
  | tap(part: Part, groomer: Groomer)
  | stroke_the_sky
  | begin_another
  | oops
  | throw(Part)
  | bounce
  | move_bow(Part)
  | snow_again
  | wait

test "Oops agrees with a model that keeps a copy of his hairstyle" (moves: List<Move>) {
  set_time_limit(120s)
  var world = World(3), number = 0, kept: List<Lie>? = none, has_turned = false
  for move in moves {
    (before, stroke) = (world.monster.coat.hairstyle(), Stroke { number })
    match move {
      :stroke(part, groomer) | :tap(part, groomer) => {
        var movement = across(part)
        if move is :tap(_, _) { movement.to = movement.from }
        world.groom(groomer, movement, stroke)
        if not has_turned and world.monster.coat.hairstyle() != before {
          (kept, has_turned) = (some(before), true)
        }
      }
      :stroke_the_sky =>
        world.groom(:hand, Movement { from: xy(700.0, -600.0), to: xy(700.0, 0.0) }, stroke)
      :begin_another => (number, has_turned) = (number + 1, false)
      :oops => {
        world.take_back()
        expect world.monster.coat.hairstyle() == (kept else before)
        (kept, has_turned) = (none, false)
      }
      :throw(part) => world.throw_snowball(part.center)
      :bounce => world.bounce()
      :move_bow(part) => world.tap_bow(part.center)
      :snow_again => world.bring_back_winter()
      :wait => for _ in 0..10 { world.advance() }
    }

    expect world.can_take_back() == (kept is not none)
  }

  last = world.monster.coat.hairstyle()
  world.take_back()
  expect world.monster.coat.hairstyle() == (kept else last)
}

test "a slip across his combed head is taken back once, whatever has happened since" {
  set_time_limit(120s)
  var world = World(3)
  lay(edit world.monster.coat, :head, 98, -pi / 2.0)
  combed = world.monster.coat.hairstyle()
  world.groom(:hand, over_his_head, Stroke { number: 1 })
  expect strands_lying(world.monster.coat, :head, :up) < 74

  tap = Movement.tap(Part.tummy.center)
  for groomer in Groomer.all { world.groom(groomer, tap, Stroke { number: 2 }) }
  world.tap_bow(Part.left_leg.center)
  wind_up(edit world, snowballs: 8)
  world.bounce()
  run(edit world, 60)
  world.bring_back_winter()
  world.take_back()
  expect world.monster.coat.hairstyle() == combed and not world.can_take_back()

  run(edit world, 3)
  world.take_back()
  expect world.monster.coat.hairstyle() == combed and world.remark() is none
}

test "Oops isn't play, and gives back no lock, snow, spring or bow" {
  var world = wishing_world()
  first = world.monster.coat.hairstyle()
  comb_bare(edit world)
  world.age_play(900)
  combed = copy world
  world.take_back()
  expect world.monster.coat.hairstyle() == first and not would_count(world)
  expect world.monster.coat.locks == combed.monster.coat.locks
  expect world.monster.coat.moisture == combed.monster.coat.moisture
  expect world.thaw == combed.thaw and world.bows == combed.bows and world.bows.all.size == 3
}

test "Oops at the top of a leap puts back his leg, and leaves a bow on its strand" {
  var world = World(3)
  first = world.monster.coat.hairstyle()
  world.groom(:hand, across(:left_leg), Stroke { number: 1 })
  world.tap_bow(Part.right_arm.center)
  worn = copy world.bows
  expect world.monster.coat.hairstyle() != first and worn.boxed().size == 1
  world.bounce()
  while world.monster.bounce.height < 80.0 { world.advance() }
  world.take_back()
  run(edit world, 2)
  expect world.monster.coat.hairstyle() == first and world.bows == worn
}

test "Oops puts a wish's bar back where it was" {
  var world = World(3)
  wait_for(edit world, :style(:tummy, :left))
  var shown: List<Int> = [0]
  for number, y in [-420.0, -300.0] {
    world.groom(:comb, Movement { from: xy(40.0, y), to: xy(-40.0, y) }, Stroke { number })
    shown.push(world.wishes.percent())
  }

  world.take_back()
  expect 0 < shown[1] < shown[2] and world.wishes.percent() == shown[1]
}

test "a wish that Oops makes true earns nothing, even with a finger still in his fur" {
  var world = World(3)
  lay(edit world.monster.coat, :head, 98, -pi / 2.0)
  for y in [-730.0, -650.0, -570.0] {
    world.groom(:comb, Movement { from: xy(-300.0, y), to: xy(300.0, y) }, one_stroke)
  }

  wait_for(edit world, :style(:head, :up))
  before = world.thaw.percent()
  world.take_back()
  expect world.wishes.standing is none and world.thaw.percent() == before
  world.groom(:hand, across(:left_leg), one_stroke)
  expect world.bows == Bows() and world.remark() == :all_better
}

test "\"All better!\" replaces his thanks, and lasts just as a refusal does" {
  var world = wishing_world()
  comb_bare(edit world)
  expect world.remark() == :thanks(:violet)
  world.take_back()
  for _ in 0..149 { world.advance() }
  expect world.remark() == :all_better
  if each(false, true) { world.tap_bow(Part.left_leg.center) } else { world.advance() }
  expect world.remark() is none
}
