import random

test "every part has fur on it, and his face has none" (seed: u8) {
  var rng = random.new(seed)
  strands = plant_strands(edit rng)
  expect 385 < strands.size < 455
  expect Part.all.all(part => strands.count(strand => strand.root.part == part) >= 15)
  for strand in strands {
    expect strand.root.part.covers(strand.root.at) and 30.0 < strand.length < 110.0
    expect (strand.root.at - face_center).length() > 90.0
  }
}
