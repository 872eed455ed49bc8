import ../rules/body { face_center }
import ../rules/world { World }

// The outer edge of his right horn, from its tip down.
const horn_edge = [xy(184.0, -830.0), xy(196.0, -828.0), xy(226.0, -800.0), xy(248.0, -750.0)]

test "his horns stay in any window, and the view moves only for a bounce" (
  extra_width: u8,
  extra_height: u8,
  first_bounce: u8,
) {
  camera = Camera(320.0 + F64(extra_width) * 9.0, 260.0 + F64(extra_height) * 5.0)
  var world = World(3)
  for _ in 0..8 { world.throw_snowball(face_center) }
  for tick in 0..Int(first_bounce) + 140 {
    if tick >= first_bounce { world.bounce() }
    world.advance(headroom: camera.headroom)
    if tick < first_bounce { expect world.view_lift == 0.0 }
    top = world.under(camera.top_left()).y
    head = world.monster.pose.frame(:head)
    for point in horn_edge {
      expect head.place(point).y > top and head.place(xy(-point.x, point.y)).y > top
    }
  }
}

test "a snowball stays aimed at one place in the window, whenever in his leaps it's thrown" {
  (camera, finger) = (Camera(1280.0, 800.0), xy(600.0, -400.0))
  var world = World(3)
  for _ in 0..140 {
    world.bounce()
    world.throw_snowball(world.under(finger))
    world.advance(headroom: camera.headroom)
    for snowball in world.snowballs {
      expect (snowball.target - world.under(finger)).length() < 1e-6
    }
  }
}

// A window that has no room for him mustn't send the view off as he stands.
expect Camera(320.0, 270.0).headroom == 900.0
