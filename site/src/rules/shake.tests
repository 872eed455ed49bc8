import ./samples { loaded }

fn after_ticks(coat: Coat, ticks: Int) -> Shake {
  var shake = Shake()
  for _ in 0..ticks { shake.advance(coat) }
  shake
}

test "he's patient until the load on all his parts is too heavy" {
  expect after_ticks(loaded([(:head, 20_000), (:tummy, 19_999)]), 500).stage == :calm
  expect after_ticks(loaded([(:head, 20_000), (:tummy, 20_000)]), 1).stage is :winding_up(_)
}

test "he goes from the snowiest part to the least, and skips the bare ones" {
  coat = loaded([(:head, 9_000), (:left_leg, 100), (:right_arm, 30_000), (:tummy, 12_000)])
  var shake = after_ticks(coat, 1)
  while shake.stage != :calm { shake.advance(coat) }
  expect shake.order == [:right_arm, :tummy, :head, :left_leg]
}

test "snow that lands as he winds up counts" {
  var shake = after_ticks(loaded([(:head, 40_000)]), 60)
  later = loaded([(:head, 40_000), (:left_arm, 40_001)])
  while shake.stage is :winding_up(_) { shake.advance(later) }
  expect shake.order == [:left_arm]
}

test "parts that tie are each shaken once" {
  coat = loaded([(:head, 20_000), (:tummy, 20_000)])
  var shake = after_ticks(coat, 1)
  while shake.stage != :calm { shake.advance(coat) }
  expect shake.order == [:tummy, :head]
}

test "he calms down if he has under half a load as the wind-up ends, and can be set off again" {
  var shake = after_ticks(loaded([(:head, 40_000)]), 67)
  expect shake.stage == :winding_up(0)
  on_tummy = each(11_999, 12_000)
  shake.advance(loaded([(:head, 8_000), (:tummy, on_tummy)]))
  if on_tummy == 12_000 {
    expect shake.stage is :shaking(:tummy, _)
    return
  }

  expect shake.stage == :calm
  shake.advance(loaded([(:head, 39_999)]))
  expect shake.stage == :calm
  shake.advance(loaded([(:head, 40_000)]))
  expect shake.stage is :winding_up(_)
}
