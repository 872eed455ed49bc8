// How near spring is. Whatever comes off him as a child plays brings it nearer.
import ./geometry { mix }
import ./moisture { Form }
import ./shedding { Shed }
import ./weather { Season }

const whole_winter = 300_000
const wish_worth = whole_winter / 10

// There's less water and ice than snow, and they take more care to get off.
table worth(form: Form) -> Size {
  :snow  => 1
  :water => 2
  :ice   => 5
}

pub type Thaw {
  winter_gone: Int = 0,
  // How far the view has turned from dusk and snow at 0 to sun and grass at 1.
  pub readonly warmth: F64 = 0.0,
}
  claim 0 <= @winter_gone <= whole_winter

pub spec fn progress(thaw: Thaw) -> Int { thaw.winter_gone }

pub fn Thaw.new() -> Thaw { Thaw {} }

pub fn Thaw.season(self) -> Season {
  if @winter_gone == whole_winter { :spring } else { :winter }
}

pub fn Thaw.percent(self) -> Int {
  claim 0 <= result <= 100 and (result == 100) == (@season() == :spring)

  @winter_gone * 100 / whole_winter
}

pub fn Thaw.count(edit self, shed: Shed) {
  claim @winter_gone >= old @winter_gone

  @winter_gone = min(@winter_gone + shed.amount * worth(shed.form), whole_winter)
}

pub fn Thaw.count_wish(edit self) {
  claim @percent() == min(old @percent() + 10, 100)

  @winter_gone = min(@winter_gone + wish_worth, whole_winter)
}

pub fn Thaw.start_over(edit self) { @winter_gone = 0 }

// Moves on by one tick. Half of the change is saved for the moment that spring comes.
pub fn Thaw.advance(edit self) {
  @warmth = mix(@warmth, if @season() == :spring { 1.0 } else { F64(@percent()) / 200.0 }, 0.02)
}
