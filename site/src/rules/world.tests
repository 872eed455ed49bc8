// What the tests in world/ share.
import ./body { Part }
import ./samples { one_stroke }
import ./wish { Wish }

fn run(edit world: World, seconds: Int) {
  for _ in 0..seconds * 60 { world.advance() }
}

const over_his_head = Movement { from: xy(-300.0, -730.0), to: xy(300.0, -730.0) }

// What his coat is worth toward spring, which is 300,000 away.
fn worth(coat: Coat) -> Int {
  coat.moisture.sum(held => Int(held.snow) + held.water * 2 + held.ice * 5)
}

fn ice_on(world: World) -> List<Size> { world.monster.coat.moisture.map(held => held.ice) }

fn comb_bare(edit world: World) {
  for row in 0..25 {
    y = F64(row) * -36.0
    world.groom(:comb, Movement { from: xy(-500.0, y), to: xy(500.0, y) }, one_stroke)
  }
}

fn wind_up(edit world: World, snowballs: Int) {
  for _ in 0..snowballs { world.throw_snowball(Part.tummy.center) }
  for _ in 0..17 { world.advance() }
  expect world.monster.shake.stage is :winding_up(_)
}

// Whether a clod that came off him now would bring spring nearer.
fn would_count(take world: World) -> Bool {
  before = world.thaw.percent()
  world.cast_off(
    [Shed { form: :snow, amount: 3_000, at: xy(0.0, 0.0), velocity: xy(0.0, 0.0) }],
    burst: 0.0,
  )
  world.thaw.percent() > before
}

// He's five seconds in, and wants his tummy untangled.
fn wishing_world() -> World {
  var world = World(3)
  for _ in 0..299 { world.advance() }
  expect world.wishes.standing is none
  world.advance()
  expect world.wishes.standing == :untangle(:tummy)
  world
}

fn wait_for(edit world: World, wish: Wish) {
  while world.wishes.standing != wish {
    // This skips to the end of the wish or the pause.
    world.ticks += 3_600
    world.advance()
  }
}
