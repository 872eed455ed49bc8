import ./world { World }

fn with_bows(count: Int) -> Keepsake {
  var keepsake = World(3).keepsake()
  for _ in 2..count { _ = keepsake.bows.add() }
  keepsake
}

test "an erased save gives the hairstyle and bows of a first visit" {
  var own = with_bows(5)
  own.hairstyle.fill(Lie { angle: 1.0 })
  world = World(3, saved: own.write())
  expect world.keepsake() == own
  expect to_take_up(Save.read(none, 418), was: :damaged, own.bows, world.first_hairstyle)
    == World(3).keepsake()
}

test "a save that can't be read, or doesn't fit him, is damaged" {
  text = with_bows(3).write()
  expect Save.read(text, 418) == :sound(with_bows(3))
  expect Save.read(text, 417) == :damaged and Save.read("", 418) == :damaged
}

test "a tab gives up bows that were in the save, but none that only it has" {
  // In the first, it has slept through a new monster.
  (was, left) = each(
    (Save.sound(with_bows(5)), 3),
    (Save.sound(with_bows(4)), 5),
    (Save.damaged, 5),
    (Save.erased, 5),
  )
  expect to_take_up(:sound(with_bows(3)), was, with_bows(5).bows, first_hairstyle: [])
    == with_bows(left)
}
