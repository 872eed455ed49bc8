import random

test "spray flies the way that it was flung, and is gone once it lands" {
  var spray = Spray(), rng = random.new(1)
  clod = Shed { form: :snow, amount: 50, at: xy(0.0, -500.0), velocity: xy(20.0, 0.0) }
  spray.add(List.filled(1000, clod), 5.0, edit rng)
  for _ in 0..10 { spray.advance() }
  expect spray.pieces.count(piece => piece.at.x > 100.0) == 700
  for _ in 0..200 { spray.advance() }
  expect spray.pieces.is_empty()
}
