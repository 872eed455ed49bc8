import ./samples { row }

test "a snowball's snow is shared among the strands that it hits" {
  var coat = row([0.0, 40.0, 200.0])
  expect Snowball { target: xy(10.0, -290.0) }.splat(edit coat, Pose.still())
  expect not Snowball { target: xy(120.0, -290.0) }.splat(edit coat, Pose.still())
  expect coat.moisture.map(moisture => Int(moisture.snow)) == [2_500, 2_500, 0]
}

expect Snowball { target: xy(10.0, -290.0), ticks_flown: 16 }.at() == xy(10.0, -290.0)
