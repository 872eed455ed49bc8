import random
import ./samples { Antics, leaping_world, row }

fn snow_caught(flake: Flake) -> List<Size> {
  var snowfall = Snowfall { flakes: [flake] }, coat = row([-100.0, 100.0]), rng = random.new(1)
  for _ in 0..600 {
    snowfall.advance(edit coat, Pose.still(), is_snowing: false, edit rng)
  }

  expect snowfall.flakes.is_empty()
  coat.moisture.map(moisture => moisture.snow)
}

test "a flake sticks once, to the strand that it touches, or else falls to the ground" {
  expect snow_caught(Flake { at: xy(100.0, -900.0), snow: 120, depth: 0.0 }) == [0, 120]
  expect snow_caught(Flake { at: xy(0.0, -900.0), snow: 120, depth: 0.0 }) == [0, 0]
  expect snow_caught(Flake { at: xy(100.0, -900.0), snow: 120, depth: 560.0 }) == [0, 0]
}

expect catcher(row([-10.0, 2.0, 10.0]), xy(0.0, -300.0)) == 1

test "a flake sticks to the top of his head as he leaps" {
  monster = leaping_world().monster
  flake = Flake { at: monster.pose.frame(:head).place(xy(0.0, -735.0)), snow: 120, depth: 0.0 }
  var snowfall = Snowfall { flakes: [flake] }, coat = copy monster.coat, rng = random.new(1)
  snowfall.advance(edit coat, monster.pose, is_snowing: false, edit rng)
  expect coat.snow() == monster.coat.snow() + 120
}

test "in any pose, a flake that touches a part's edge sticks there" (antics: Antics) {
  monster = antics.world().monster
  for strand in monster.coat.strands {
    if not (0.7 < strand.root.part.relative(strand.root.at).length() < 0.9) { continue }
    var snowfall = Snowfall { flakes: [Flake { at: strand.base(), snow: 120, depth: 0.0 }] }
    var coat = copy monster.coat, rng = random.new(1)
    snowfall.advance(edit coat, monster.pose, is_snowing: false, edit rng)
    expect coat.snow() == monster.coat.snow() + 120
  }
}
