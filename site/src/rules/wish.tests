import math { pi, tau }
import ./samples { lay, row }
import ./world { World }

test "of his head's 98 strands, 73 lying up aren't enough, and 74 are" {
  var coat = World(3).monster.coat
  expect strands_on(coat, :head) == 98
  (count, left) = each((0, 74), (73, 1), (74, 0), (98, 0))
  lay(edit coat, :head, count, -pi / 2.0)
  expect Wish.style(:head, :up).left_to_do(coat) == left
}

test "a strand counts within 45 degrees of a way, however often it has been stroked round" {
  (way, angle) = each((Way.right, 0.0), (Way.down, 90.0), (Way.left, 180.0), (Way.up, 270.0))
  stray = each(-180.0, -45.1, -44.9, 0.0, 44.9, 45.1)
  var coat = row([0.0])
  for _ in 0..each(0, 9) {
    lay(edit coat, :tummy, 1, coat.strands[0].lie.angle + tau / 3.0)
  }

  lay(edit coat, :tummy, 1, (angle + stray) * pi / 180.0)
  expect (Wish.style(:tummy, way).left_to_do(coat) == 0) == (stray.abs() < 45.0)
}

test "the ice is off just when he has no icicle and no frost" {
  (strand, ice, left) = each((0, 0, 0), (0, 19, 0), (0, 20, 20), (2, 1, 1))
  var coat = row([0.0, 20.0, 100.0], water: 50)
  coat.join(0, 1)
  coat.moisture[strand].ice = ice
  expect Wish.lose_ice.left_to_do(coat) == left
}
