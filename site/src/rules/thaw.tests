import ./geometry { xy }

fn piece(form: Form, amount: Size) -> Shed {
  Shed { form, amount, at: xy(0.0, 0.0), velocity: xy(0.0, 0.0) }
}

test "spring comes once enough snow, water and ice have come off" {
  var thaw = Thaw()
  for form in Form.all { thaw.count(piece(form, 30_000)) }
  expect thaw.percent() == 80
  thaw.count(piece(:snow, 59_999))
  expect thaw.percent() == 99 and thaw.season() == :winter
  thaw.count(piece(:ice, 100))
  expect thaw.percent() == 100 and thaw.season() == :spring
}
