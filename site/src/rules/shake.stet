// When he shakes, and in what order.
import ./body { Part }
import ./coat { Coat }

// This much snow sets him off.
pub const too_heavy = 40_000

// With less than this as his wind-up ends, he calms down.
const worth_shaking = too_heavy / 2

const wind_up_ticks = 66
const first_part_ticks = 96
const later_part_ticks = 40

pub type Stage = calm | winding_up(ticks_left: Size) | shaking(part: Part, ticks_left: Size)

// `order` has the parts that he has started on in the latest shake.
pub type Shake { pub readonly stage: Stage, pub readonly order: List<Part> }

pub fn Shake.new() -> Shake { Shake { stage: :calm, order: [] } }

// The next four are the rules for one tick, in which he carries `coat`.

// Too heavy a load sets him off, and nothing else does.
pub spec fn is_set_off_by_load(before: Shake, after: Shake, coat: Coat) -> Bool {
  before.stage is not :calm or (after.stage is not :calm) == (coat.snow() >= too_heavy)
}

// He starts with the part that carries the most snow, and goes on to the snowiest of the rest.
pub spec fn takes_snowiest_next(before: Shake, after: Shake, coat: Coat) -> Bool {
  :shaking(next, _) = after.stage else return true
  match before.stage {
    :calm | :winding_up(_) => after.order == [next]
      and every part: Part { coat.snow_on(part) <= coat.snow_on(next) }
    :shaking(_, 0) => not before.order.has(next)
      and after.order == before.order + [next]
      and every part: Part {
        before.order.has(part) or coat.snow_on(part) <= coat.snow_on(next)
      }
    :shaking(part, _) => next == part and after.order == before.order
  }
}

// He never starts shaking a part that has no snow.
pub spec fn spares_bare_parts(before: Shake, after: Shake, coat: Coat) -> Bool {
  every part: Part {
    if is_shaking(after, part) and not is_shaking(before, part) { coat.snow_on(part) > 0 }
  }
}

// Each stage counts down to its end. A wind-up ends in a shake just if he still has half a load,
// and he never stops shaking while a part that he hasn't shaken has snow on it.
pub spec fn runs_its_course(before: Shake, after: Shake, coat: Coat) -> Bool {
  match before.stage {
    :calm => after.stage is not :shaking(_, _)
    :winding_up(0) => if coat.snow() >= 20_000 {
      after.stage is :shaking(_, _)
    } else {
      after.stage is :calm
    }
    :winding_up(ticks) => after.stage is :winding_up(left) and left == ticks - 1
    :shaking(_, 0) => after.stage is :shaking(_, _)
      or (after.stage is :calm
        and after.order == before.order
        and every part: Part { before.order.has(part) or coat.snow_on(part) <= 0 })
    :shaking(_, ticks) => after.stage is :shaking(_, left) and left == ticks - 1
  }
}

pub spec fn is_shaking(shake: Shake, part: Part) -> Bool {
  shake.stage is :shaking(shaken, _) and shaken == part
}

// Moves on by one tick. Snow goes on landing as he winds up, so each part is chosen at the moment
// that he starts to shake it.
pub fn Shake.advance(edit self, coat: Coat) {
  claim is_set_off_by_load(old self, self, coat)
  claim takes_snowiest_next(old self, self, coat)
  claim spares_bare_parts(old self, self, coat)
  claim runs_its_course(old self, self, coat)

  match @stage {
    :calm => if coat.snow() >= too_heavy { @stage = :winding_up(wind_up_ticks) }
    :winding_up(0) if coat.snow() < worth_shaking => @stage = :calm
    :winding_up(0) => {
      first = snowiest(coat, skipped: []) else panic("he has no parts")
      (@stage, @order) = (:shaking(first, first_part_ticks), [first])
    }
    :shaking(_, 0) => {
      @stage = :calm
      if snowiest(coat, skipped: @order) is some(next) and coat.snow_on(next) > 0 {
        @stage = :shaking(next, later_part_ticks)
        @order.push(next)
      }
    }
    :winding_up(ticks_left) => @stage = :winding_up(ticks_left - 1)
    :shaking(part, ticks_left) => @stage = :shaking(part, ticks_left - 1)
  }
}

pub fn snowiest(coat: Coat, skipped: [Part] = []) -> Part? {
  claim if result is some(chosen) { not skipped.has(chosen) }
  claim every part: Part {
    skipped.has(part) or (result is some(chosen) and coat.snow_on(part) <= coat.snow_on(chosen))
  }

  // A tie goes to the part that's further back.
  claim every part: Part {
    if result is some(chosen) and Int(part) < Int(chosen) and not skipped.has(part) {
      coat.snow_on(part) < coat.snow_on(chosen)
    }
  }

  Part.all.filter(part => not skipped.has(part)).max_by(part => coat.snow_on(part))
}
