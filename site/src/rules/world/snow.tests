// Whether he feels a snowball that lands at this moment.
import ../body { Part }
import ../chance { scatter }
import ../geometry { from_angle }
import ../samples { Antics, leaping_world }

fn feels_snowball(take world: World, target: Vector) -> Bool {
  world.feelings = Feelings()
  world.snowballs = [Snowball { target, ticks_flown: 15 }]
  world.fly_snowballs()
  world.feelings.reaction_at(world.ticks) == :surprised
}

test "he feels a snowball between the eyes as he leaps" {
  world = leaping_world()
  expect feels_snowball(world, world.monster.pose.frame(:head).place(xy(0.0, -610.0)))
}

test "in any pose, he feels a snowball anywhere on his face or fur" (antics: Antics) {
  world = antics.world()
  var rng = random.new(antics.ticks)
  for part in Part.all {
    for _ in 0..20 {
      spot = part.center + (scatter(edit rng, 0.9) * part.radii).rotate(from_angle(part.tilt))
      expect feels_snowball(world, world.monster.pose.frame(part).place(spot))
    }
  }

  expect not feels_snowball(world, xy(700.0, -600.0))
}

// The snow that each strand gains from a snowball that lands at this moment.
fn snow_gained(world: World, target: Vector) -> List<Int> {
  var hit = World { ..world, snowballs: [Snowball { target, ticks_flown: 15 }] }
  hit.fly_snowballs()
  (before, after) = (world.monster.coat.moisture, hit.monster.coat.moisture)
  List.filled_by(before.size, i => Int(after[i].snow) - before[i].snow)
}

test "a snowball on his nose sticks" { expect snow_gained(World(3), xy(0.0, -575.0)).sum() > 4_950 }

// Whether a point of his head, as he stands still, is on his face as that's drawn.
fn is_bare(spot: Vector) -> Bool { ((spot - xy(0.0, -578.0)) / xy(150.0, 110.0)).length() < 1.0 }

test "in any pose, a snowball anywhere on him sticks, in his beard if it's on his face" (
  antics: Antics,
) {
  world = antics.world()
  var rng = random.new(antics.ticks)
  for part in Part.all {
    for _ in 0..if part == :head { 100 } else { 10 } {
      spot = part.center + (scatter(edit rng, 1.0) * part.radii).rotate(from_angle(part.tilt))
      target = world.monster.pose.frame(part).place(spot)
      gains = snow_gained(world, target)

      // Rounding loses less than a speck for each strand that shares it.
      expect 5_000 - gains.count(gain => gain > 0) < gains.sum() <= 5_000
      is_on_face = is_bare(world.monster.pose.frame(:head).place_back(target))
      for i, strand in world.monster.coat.strands {
        if gains[i] == 0 { continue }
        if is_on_face {
          expect strand.root.part == :head and strand.root.at.y > -500.0
        } else {
          expect (strand.base() - target).length() <= 58.0
        }
      }
    }
  }

  expect snow_gained(world, xy(700.0, -600.0)).sum() == 0
}
