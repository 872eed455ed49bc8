import ../body { Part }
import ../samples { one_stroke }

test "whatever is ruffled or combed off him brings spring nearer, until it snows again" {
  var world = World(3)
  before = worth(world.monster.coat)
  world.groom(each(Groomer.hand, Groomer.comb), over_his_head, one_stroke)
  expect world.thaw.percent() == (before - worth(world.monster.coat)) / 3_000
  expect world.thaw.percent() > 0
  world.bring_back_winter()
  expect world.thaw == Thaw()
}

test "left for six minutes he shakes and wishes, but spring and bows wait for a child" {
  set_time_limit(120s)
  var world = World(3), shakes = 0, wishes = 0, stood = 0
  for _ in 0..6 * 60 * 60 {
    was_shaking = world.monster.shake.stage is :shaking(_, _)
    world.advance(watched: Part.tummy.center)
    if was_shaking and world.monster.shake.stage == :calm { shakes += 1 }
    stood = if world.wishes.standing is none { 0 } else { stood + 1 }
    if stood == 1 { wishes += 1 }
    expect stood <= 60 * 60 and world.remark() is none
  }

  expect shakes >= 3 and world.thaw.percent() == 0
  expect wishes == 6 and world.bows == Bows()

  while world.monster.shake.stage != :calm { world.advance() }
  wind_up(edit world, snowballs: 9)
  run(edit world, 7)
  expect world.monster.shake.order.first() == :tummy and world.thaw.percent() >= 15
}

table Deed       | is_play: Bool {
  ruffle         | true
  comb           | true
  throw          | true
  throw_wide     | true
  bounce         | true
  ruffle_the_air | false
  comb_the_air   | false
  snow_again     | false
  watch          | false
  move_bow       | false
  oops           | false
}

fn Deed.do_to(self, edit world: World) {
  in_the_air = Movement { from: xy(700.0, -600.0), to: xy(700.0, -300.0) }
  on_his_bib = Movement { from: xy(0.0, -450.0), to: xy(0.0, -300.0) }
  match self {
    :ruffle => world.groom(:hand, on_his_bib, one_stroke)
    :comb => world.groom(:comb, on_his_bib, one_stroke)
    :throw => world.throw_snowball(on_his_bib.from)
    :throw_wide => world.throw_snowball(in_the_air.from)
    :bounce => world.bounce()
    :ruffle_the_air => world.groom(:hand, in_the_air, one_stroke)
    :comb_the_air => world.groom(:comb, in_the_air, one_stroke)
    :snow_again => world.bring_back_winter()
    :watch => {}
    :move_bow => world.tap_bow(Part.left_leg.center)
    :oops => world.take_back()
  }
}

type Pause = Int where 0 <= it <= 16

type Visit = List<(Deed, Pause)> where it.size <= 3

test "what comes off him counts just within 15 seconds of a child's play" (visit: Visit) {
  set_time_limit(120s)
  var world = World(3), last_played: Int? = none
  expect not would_count(world)
  for (deed, seconds) in visit {
    deed.do_to(edit world)
    if deed.is_play { last_played = world.ticks }
    run(edit world, seconds)
    expect would_count(world) == (last_played is some(tick) and world.ticks - tick < 15 * 60)
  }
}

test "each kind of play counts until the last tick of its 15 seconds" {
  set_time_limit(120s)
  deed = Deed.all[each(0..Deed.all.size)]
  var world = World(3)
  deed.do_to(edit world)
  for _ in 0..899 { world.advance(watched: Part.tummy.center) }
  expect would_count(world) == deed.is_play
  world.advance()
  expect not would_count(world)
}
