fn is_close(a: Vector, b: Vector) -> Bool { (a - b).length() < 1e-9 }

expect Direction.along(xy(3.0, -4.0)) == some(Direction { x: 0.6, y: -0.8 })
expect Direction.along(xy(0.0, 0.0)) is none
expect Direction.along(xy(F64.nan(), 1.0)) is none

expect distance_to_segment(xy(5.0, 3.0), xy(0.0, 0.0), xy(10.0, 0.0)) == 3.0
expect distance_to_segment(xy(13.0, 4.0), xy(0.0, 0.0), xy(10.0, 0.0)) == 5.0
expect distance_to_segment(xy(3.0, 4.0), xy(0.0, 0.0), xy(0.0, 0.0)) == 5.0

expect mix_angles(0.1, tau - 0.3, 0.5).is_near(-0.1, 1e-9)

test "a frame turns about its pivot, and then moves with the frame around it" {
  turn = Frame.turning_about(xy(10.0, 0.0), pi / 2.0)
  expect is_close(turn.place(xy(10.0, 0.0)), xy(10.0, 0.0))
  expect is_close(turn.place(xy(12.0, 1.0)), xy(9.0, 2.0))
  expect is_close(turn.then(Frame { origin: xy(0.0, -5.0) }).place(xy(12.0, 1.0)), xy(9.0, -3.0))
}
