import ./geometry { xy }
import ./moisture { Moisture }
import ./samples { hanging_at, row }

test "a landing snaps the ice off the tips, and leaves the snow and water" {
  var coat = row([0.0, 100.0, 200.0])
  coat.moisture = [Moisture { ice: 100, snow: 9 }, Moisture { ice: 30 }, Moisture { water: 40 }]
  shards = crack_ice(edit coat, 70)
  expect shards.map(shard => (shard.form, shard.amount)) == [(:ice, 70), (:ice, 30)]
  expect (shards[1].at - xy(100.0, -240.0)).length() < 0.01
  expect coat.moisture == [Moisture { ice: 30, snow: 9 }, Moisture {}, Moisture { water: 40 }]
}

test "a shaken part loses all but its ice, and the others lose nothing" (snow: u16, ticks: u8) {
  var coat = Coat([hanging_at(0.0, part: :head), hanging_at(0.0), hanging_at(9.0, part: :head)])
  coat.moisture.fill(Moisture { snow, water: 50, ice: 40 })
  var flung = List<Shed>()
  for ticks_left in reverse 0..=Int(ticks) { flung += fling(edit coat, :head, ticks_left) }
  expect coat.moisture
    == [Moisture { ice: 40 }, Moisture { snow, water: 50, ice: 40 }, Moisture { ice: 40 }]
  expect flung.sum(piece => Int(piece.amount)) == 2 * (Int(snow) + 50)
}

test "the snow flies off evenly, all through a shake" {
  var coat = row([0.0, 100.0]), flung = List<Shed>()
  coat.moisture[1].snow = 800
  for ticks_left in reverse 0..=96 { flung += fling(edit coat, :tummy, ticks_left) }
  expect flung.map(clod => Int(clod.amount)) == List.filled(8, 100)
}
