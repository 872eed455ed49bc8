// When he shakes, and in what order.
import ./body { Part }
import ./coat { Coat }

// This much snow sets him off.
pub const too_heavy = 40_000

const wind_up_ticks = 66
const first_part_ticks = 96
const later_part_ticks = 40

pub type Stage = calm | winding_up(ticks_left: Size) | shaking(part: Part, ticks_left: Size)

// `order` has the parts that he has started on in the latest shake.
pub type Shake { pub readonly stage: Stage, pub readonly order: List<Part> }

pub fn Shake.new() -> Shake { Shake { stage: :calm, order: [] } }

// Moves on by one tick. Snow goes on landing as he winds up, so each part is chosen at the moment
// that he starts to shake it.
pub fn Shake.advance(edit self, coat: Coat) {
  // Too heavy a load sets him off, and nothing else does.
  claim if old @stage is :calm { (@stage is not :calm) == (coat.snow() >= too_heavy) }
  claim if old @stage is :winding_up(0) { @stage is :shaking(_, _) }

  // He starts with the part that carries the most snow.
  claim if old @stage is not :shaking(_, _) and @stage is :shaking(first, _) {
    @order == [first] and every part: Part { coat.snow_on(part) <= coat.snow_on(first) }
  }

  // He never stops while a part that he hasn't shaken has snow on it.
  claim if old @stage is not :calm and @stage is :calm {
    every part: Part { @order.has(part) or coat.snow_on(part) <= 0 }
  }

  match @stage {
    :calm => if coat.snow() >= too_heavy { @stage = :winding_up(wind_up_ticks) }
    :winding_up(0) => {
      first = snowiest(coat, skipped: []) else panic("he has no parts")
      (@stage, @order) = (:shaking(first, first_part_ticks), [first])
    }
    :shaking(_, 0) => {
      @stage = :calm
      if snowiest(coat, skipped: @order) is some(next) and coat.snow_on(next) > 0 {
        @stage = :shaking(next, later_part_ticks)
        @order.push(next)
      }
    }
    :winding_up(ticks_left) => @stage = :winding_up(ticks_left - 1)
    :shaking(part, ticks_left) => @stage = :shaking(part, ticks_left - 1)
  }
}

pub fn snowiest(coat: Coat, skipped: [Part] = []) -> Part? {
  claim if result is some(chosen) { not skipped.has(chosen) }
  claim every part: Part {
    skipped.has(part) or (result is some(chosen) and coat.snow_on(part) <= coat.snow_on(chosen))
  }

  Part.all.filter(part => not skipped.has(part)).max_by(part => coat.snow_on(part))
}
