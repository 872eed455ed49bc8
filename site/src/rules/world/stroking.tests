// The most that any of these strands lies away from a stroke's direction, as the child sees them.
import ../body { Part }
import ../chance { scatter }
import ../geometry { from_angle }
import ../samples { Antics, leaping_world, one_stroke }
import ../tally { Tally }

fn widest_stray(coat: Coat, strands: [Int], movement: Movement) -> F64 {
  along = movement.to - movement.from
  strays = strands.map(i => {
    seen = coat.strands[i].skin.turn(from_angle(coat.strands[i].lie.angle))
    along.cross(seen).atan2(along.dot(seen)).abs()
  })

  strays.max() else panic("the stroke missed him")
}

test "the fur of a raised arm goes the way that it's combed" {
  var world = leaping_world()
  from = world.monster.pose.frame(:right_arm).place(Part.right_arm.center)
  movement = Movement { from, to: from + xy(200.0, 0.0) }
  found = movement.strands_in(world.monster.coat)
  world.groom(:comb, movement, one_stroke)
  expect widest_stray(world.monster.coat, found, movement) < 0.01
}

test "in any pose, his fur goes the way that it's stroked" (antics: Antics, part: Part, angle: u8) {
  var combed = antics.world()
  var ruffled = copy combed
  middle = combed.monster.pose.frame(part).place(part.center)
  movement = Movement { from: middle, to: middle + from_angle(F64(angle)) * 200.0 }
  found = movement.strands_in(combed.monster.coat)
  combed.groom(:comb, movement, one_stroke)
  expect widest_stray(combed.monster.coat, found, movement) < 0.01

  // A hand sends each strand up to 0.8 astray.
  ruffled.groom(:hand, movement, one_stroke)
  expect widest_stray(ruffled.monster.coat, found, movement) < 0.81
}

test "in any pose, no stroke of the comb adds an icicle, or changes his ice" (antics: Antics) {
  var world = antics.world(), rng = random.new(antics.ticks)
  ice = ice_on(world)
  for _ in 0..30 {
    before = Tally(world.monster.coat)
    from = xy(0.0, -450.0) + scatter(edit rng, 420.0)
    world.groom(:comb, Movement { from, to: from + scatter(edit rng, 200.0) }, one_stroke)
    after = Tally(world.monster.coat)
    expect after.icicles <= before.icicles and after.icicles <= after.locks
    expect ice_on(world) == ice
  }
}

test "combed all over, he keeps all his ice as frost until the second landing" {
  var world = World(3)
  ice = ice_on(world)
  comb_bare(edit world)
  tally = Tally(world.monster.coat)
  expect (tally.locks, tally.icicles) == (0, 0) and ice_on(world) == ice

  for _ in 0..2 { world.bounce() }
  while world.monster.bounce.is_moving() {
    expect Tally(world.monster.coat).has_frost
    world.advance()
  }

  expect not Tally(world.monster.coat).has_frost and ice_on(world).all(specks => specks == 0)
}
