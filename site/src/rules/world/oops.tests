import math { pi }
import ../body { Part }
import ../samples { lay, one_stroke }
import ../wish { strands_lying }

fn across(part: Part) -> Movement {
  Movement { from: part.center - xy(40.0, 0.0), to: part.center + xy(40.0, 0.0) }
}

type Move =
  | stroke(part: Part, groomer: Groomer)
  | tap(part: Part, groomer: Groomer)
  | stroke_the_sky
  | begin_another
  | oops
  | throw(Part)
  | bounce
  | move_bow(Part)
  | snow_again
  | wait

test "Oops agrees with a model that keeps a copy of his hairstyle" (moves: List<Move>) {
  set_time_limit(120s)
  var world = World(3), number = 0, kept: List<Lie>? = none, has_turned = false
  for move in moves {
    (before, stroke) = (world.monster.coat.hairstyle(), Stroke { number })
    match move {
      :stroke(part, groomer) | :tap(part, groomer) => {
        var movement = across(part)
        if move is :tap(_, _) { movement.to = movement.from }
        world.groom(groomer, movement, stroke)
        if not has_turned and world.monster.coat.hairstyle() != before {
          (kept, has_turned) = (some(before), true)
        }
      }
      :stroke_the_sky =>
        world.groom(:hand, Movement { from: xy(700.0, -600.0), to: xy(700.0, 0.0) }, stroke)
      :begin_another => (number, has_turned) = (number + 1, false)
      :oops => {
        world.take_back()
        expect world.monster.coat.hairstyle() == (kept else before)
        (kept, has_turned) = (none, false)
      }
      :throw(part) => world.throw_snowball(part.center)
      :bounce => world.bounce()
      :move_bow(part) => world.tap_bow(part.center)
      :snow_again => world.bring_back_winter()
      :wait => for _ in 0..10 { world.advance() }
    }

    expect world.can_take_back() == (kept is not none)
  }

  last = world.monster.coat.hairstyle()
  world.take_back()
  expect world.monster.coat.hairstyle() == (kept else last)
}

test "a slip across his combed head is taken back once, whatever has happened since" {
  set_time_limit(120s)
  var world = World(3)
  lay(edit world.monster.coat, :head, 98, -pi / 2.0)
  combed = world.monster.coat.hairstyle()
  world.groom(:hand, over_his_head, Stroke { number: 1 })
  expect strands_lying(world.monster.coat, :head, :up) < 74

  tap = Movement.tap(Part.tummy.center)
  for groomer in Groomer.all { world.groom(groomer, tap, Stroke { number: 2 }) }
  world.tap_bow(Part.left_leg.center)
  wind_up(edit world, snowballs: 8)
  world.bounce()
  run(edit world, 60)
  world.bring_back_winter()
  world.take_back()
  expect world.monster.coat.hairstyle() == combed and not world.can_take_back()

  run(edit world, 3)
  world.take_back()
  expect world.monster.coat.hairstyle() == combed and world.remark() is none
}

test "Oops isn't play, and gives back no lock, snow, spring or bow" {
  var world = wishing_world()
  first = world.monster.coat.hairstyle()
  comb_bare(edit world)
  world.age_play(900)
  combed = copy world
  world.take_back()
  expect world.monster.coat.hairstyle() == first and not would_count(world)
  expect world.monster.coat.locks == combed.monster.coat.locks
  expect world.monster.coat.moisture == combed.monster.coat.moisture
  expect world.thaw == combed.thaw and world.bows == combed.bows and world.bows.all.size == 3
}

test "Oops at the top of a leap puts back his leg, and leaves a bow on its strand" {
  var world = World(3)
  first = world.monster.coat.hairstyle()
  world.groom(:hand, across(:left_leg), Stroke { number: 1 })
  world.tap_bow(Part.right_arm.center)
  worn = copy world.bows
  expect world.monster.coat.hairstyle() != first and worn.boxed().size == 1
  world.bounce()
  while world.monster.bounce.height < 80.0 { world.advance() }
  world.take_back()
  run(edit world, 2)
  expect world.monster.coat.hairstyle() == first and world.bows == worn
}

test "Oops puts a wish's bar back where it was" {
  var world = World(3)
  wait_for(edit world, :style(:tummy, :left))
  var shown: List<Int> = [0]
  for number, y in [-420.0, -300.0] {
    world.groom(:comb, Movement { from: xy(40.0, y), to: xy(-40.0, y) }, Stroke { number })
    shown.push(world.wishes.percent())
  }

  world.take_back()
  expect 0 < shown[1] < shown[2] and world.wishes.percent() == shown[1]
}

test "a wish that Oops makes true earns nothing, even with a finger still in his fur" {
  var world = World(3)
  lay(edit world.monster.coat, :head, 98, -pi / 2.0)
  for y in [-730.0, -650.0, -570.0] {
    world.groom(:comb, Movement { from: xy(-300.0, y), to: xy(300.0, y) }, one_stroke)
  }

  wait_for(edit world, :style(:head, :up))
  before = world.thaw.percent()
  world.take_back()
  expect world.wishes.standing is none and world.thaw.percent() == before
  world.groom(:hand, across(:left_leg), one_stroke)
  expect world.bows == Bows() and world.remark() == :all_better
}
