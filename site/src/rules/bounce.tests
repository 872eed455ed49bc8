// The leaps that he lands from, if he's bounced at each of these ticks.
fn landings(presses: [Int]) -> List<Leap> {
  var bounce = Bounce(), leaps = List<Leap>()
  for tick in 0..600 {
    if presses.has(tick) { bounce.start() }
    if bounce.advance() is some(leap) { leaps.push(leap) }
    expect 0.0 <= bounce.height < 200.0 and bounce.squash.abs() < 0.3
  }

  expect not bounce.is_moving()
  leaps
}

test "he goes higher only if he's bounced again before he lands" {
  expect landings([]) == []
  expect landings([0, 100]) == [:hop, :hop]
  expect landings([0, 20, 60, 110]) == [:hop, :jump, :mighty, :mighty]
}

test "a flurry of presses isn't saved up" { expect landings([0, 1, 2, 3, 15]) == [:hop, :jump] }

test "he always comes to rest" (presses: List<u8>) {
  expect landings(presses.map(tick => Int(tick))).size <= presses.size
}
