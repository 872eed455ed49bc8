import ./geometry { xy }
import ./samples { row }

fn places(bows: Bows) -> List<Int?> { bows.all.map(bow => bow.strand) }

// The strands of a row hang from -300 to -240, with their joints at -280 and -260.
fn at(x: F64) -> Vector { xy(x, -270.0) }

test "a tap clips a bow to the nearest strand, and a tap on the bow puts it back" {
  coat = row([0.0, 20.0, 200.0])
  var bows = Bows()
  expect bows.boxed() == [:blue, :green]
  expect bows.tap(at(12.0), coat) == :moved and places(bows) == [1, none]
  expect bows.tap(at(200.0), coat) == :moved and places(bows) == [1, 2]
  expect bows.tap(at(-10.0), coat) == :moved and places(bows) == [none, 2]
  expect bows.boxed() == [:blue]
}

test "a tap beside a bow passes over its strand, for the nearest that has none" {
  var bows = Bows()
  coat = row([0.0, 84.0])
  _ = bows.tap(at(0.0), coat)
  expect bows.tap(at(-41.0), coat) == :missed
  expect bows.tap(at(41.0), coat) == :moved and places(bows) == [0, 1]
}

test "of two bows that overlap, a tap takes the nearer" {
  (x, kept) = each((9.0, 1), (11.0, 0))
  var bows = Bows { all: [Bow { ribbon: :blue, strand: 0 }, Bow { ribbon: :green, strand: 1 }] }
  _ = bows.tap(at(x), row([0.0, 20.0]))
  expect bows.all.filter_map(bow => bow.strand) == [kept]
}

test "he refuses a lock or frost, though a strand that's further off would do" {
  var coat = row([0.0, 10.0, 30.0], water: 50), bows = Bows()
  coat.join(0, 1)
  coat.moisture[1].ice = 1
  expect bows.tap(at(12.0), coat) == :refused(:in_lock)
  coat.split(1)
  expect bows.tap(at(12.0), coat) == :refused(:frosty) and bows == Bows()

  // Water and snow are no bar.
  coat.moisture[1].ice = 0
  coat.moisture[1].snow = 500
  expect bows.tap(at(12.0), coat) == :moved and places(bows) == [1, none]
}

test "with an empty box he asks for a wish instead, but only of a tap on his fur" {
  var coat = row([0.0, 100.0, 200.0, 300.0, 310.0, 400.0], water: 50), bows = Bows()
  coat.join(3, 4)
  coat.moisture[5].ice = 5
  for x in [0.0, 100.0] { _ = bows.tap(at(x), coat) }
  expect bows.tap(at(each(200.0, 300.0, 400.0)), coat) == :refused(:empty_box)
  expect bows.tap(at(500.0), coat) == :missed and places(bows) == [0, 1]
}

test "a tap reaches just as far as a comb does" {
  var bows = Bows()
  expect bows.tap(xy(46.1, -280.0), row([0.0])) == :missed
  expect bows.tap(xy(45.9, -280.0), row([0.0])) == :moved
}
