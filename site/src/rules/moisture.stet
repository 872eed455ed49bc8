// The snow, water and ice on one strand, counted in specks. A snowflake is about a hundred.

pub const wet_from = 30
pub const frozen_from = 20
pub const most_ice = 120

// A strand that holds more water than this drips.
const soaked_from = 90

pub type Form = snow | water | ice

pub data Moisture { snow: Size = 0, water: Size = 0, ice: Size = 0 }

pub spec fn total(moisture: Moisture) -> Int { moisture.snow + moisture.water + moisture.ice }

pub spec fn amount_of(moisture: Moisture, form: Form) -> Int {
  match form {
    :snow => moisture.snow
    :water => moisture.water
    :ice => moisture.ice
  }
}

pub fn Moisture.is_wet(self) -> Bool { @water >= wet_from }

pub fn Moisture.is_soaked(self) -> Bool { @water > soaked_from }

pub fn Moisture.is_frozen(self) -> Bool { @ice >= frozen_from }

pub fn Moisture.is_dry(self) -> Bool { @water == 0 and @ice == 0 }

// How many times heavier than dry fur this makes a strand. A deep drift rests on the body too, so
// there's a limit.
pub fn Moisture.weight(self) -> F64 {
  1.0 + F64(min(@snow, 300)) / 200.0 + F64(min(@water, 100)) / 60.0 + F64(@ice) / 60.0
}

// Only the snow next to the skin melts, so a deep drift melts no faster than a thin one.
pub fn Moisture.melt(edit self, warmth: Size) {
  claim total(self) == total(old self) and @snow == max(old @snow - warmth, 0)

  melted = min(@snow, warmth)
  @snow -= melted
  @water += melted
}

pub fn Moisture.freeze(edit self) {
  claim total(self) == total(old self)

  if @water > wet_from and @ice < most_ice {
    @water -= 1
    @ice += 1
  }
}

pub fn Moisture.thaw(edit self, warmth: Size) {
  claim total(self) == total(old self)

  thawed = min(@ice, warmth)
  @ice -= thawed
  @water += thawed
}

// Takes off as much of `wanted` as there is, and returns how much that was.
pub fn Moisture.remove(edit self, form: Form, wanted: Size) -> Size {
  claim total(self) + result == total(old self)
  claim result == min(amount_of(old self, form), wanted)
  claim every other: Form {
    other == form or amount_of(self, other) == amount_of(old self, other)
  }

  edit held = match form {
    :snow => @snow
    :water => @water
    :ice => @ice
  }

  removed = min(held, wanted)
  held -= removed
  removed
}
