test "snow melts to water, and a strand is wet once it has enough" {
  var moisture = Moisture { snow: 40 }
  moisture.melt(29)
  expect not moisture.is_wet()
  moisture.melt(1)
  expect moisture.is_wet()
  moisture.melt(50)
  expect moisture == Moisture { water: 40 }
}

test "freezing leaves a strand wet, and an icicle stops growing" {
  var damp = Moisture { water: 55 }, soaked = Moisture { water: 500 }
  for _ in 0..300 {
    damp.freeze()
    soaked.freeze()
  }

  expect damp == Moisture { water: 30, ice: 25 } and damp.is_frozen()
  expect soaked == Moisture { water: 380, ice: 120 }
}
