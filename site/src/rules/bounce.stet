// His jump. He crouches, springs and lands, and goes higher if he's bounced again on the way.

const gravity = 0.8
const crouch_ticks = 7

// `crack` is how many specks of ice the landing snaps off each strand.
pub table Leap | speed: F64 | crack: Size {
  hop          | 11.0       | 45
  jump         | 14.0       | 75
  mighty       | 17.0       | 120
}

type Footing = standing | crouching(leap: Leap, ticks_left: Size) | flying(leap: Leap)

pub type Bounce {
  footing: Footing = :standing,
  goes_again: Bool = false,
  pub readonly height: F64 = 0.0,
  rise: F64 = 0.0,
  // How much shorter than usual he is, as a share of his height. It wobbles like jelly.
  pub readonly squash: F64 = 0.0,
  squash_speed: F64 = 0.0,
}
  // However he's bounced, he never flies off or wobbles out of control.
  claim 0.0 <= @height <= 400.0 and @squash.abs() <= 4.0
  // These are why. What he can still rise or fall is limited by his speed, and so is his wobble.
  claim if @footing is :flying(_) {
    @rise <= 17.0 and @height + @rise * 22.0 <= 380.0 and @height - @rise * 20.0 <= 800.0
  } else {
    @height == 0.0
  }
  claim @squash_speed.abs() <= 2.0 and wobble_energy(@squash, @squash_speed) <= 1.0

// Left alone, a wobble keeps 0.84 of this at each tick. The weights come from those in `wobble`.
spec fn wobble_energy(squash: F64, speed: F64) -> F64 {
  0.1008 * squash * squash + 0.0592 * squash * speed + 0.84 * speed * speed
}

pub spec fn is_in_air(bounce: Bounce) -> Bool { bounce.footing is :flying(_) }

pub fn Bounce.new() -> Bounce { Bounce {} }

pub fn Bounce.is_moving(self) -> Bool { @footing != :standing }

pub fn Bounce.start(edit self) {
  if @is_moving() { @goes_again = true } else { @footing = :crouching(:hop, crouch_ticks) }
}

// Moves on by one tick, and returns the leap that he has just landed from, if any.
pub fn Bounce.advance(edit self) -> Leap? {
  @wobble()
  match @footing {
    :standing => {}
    :crouching(leap, 0) => (@footing, @rise) = (:flying(leap), leap.speed)
    :crouching(leap, ticks_left) => @footing = :crouching(leap, ticks_left - 1)
    :flying(leap) => {
      @height = max(@height + @rise, 0.0)
      if @height == 0.0 {
        @land(leap)
        return leap
      }

      @rise -= gravity
    }
  }

  none
}

fn Bounce.land(edit self, leap: Leap) {
  proved require @height == 0.0, wobble_energy(@squash, @squash_speed) <= 0.9

  @squash_speed += leap.speed * 0.003
  higher: Leap = if leap == :hop { :jump } else { :mighty }
  @footing = if @goes_again { :crouching(higher, crouch_ticks) } else { :standing }
  @goes_again = false
}

fn Bounce.wobble(edit self) {
  claim wobble_energy(@squash, @squash_speed) <= 0.9

  wanted = match @footing {
    :standing => 0.0
    :crouching(_, _) => 0.09
    :flying(_) => -@rise.abs() * 0.004
  }

  @squash_speed = (@squash_speed + (wanted - @squash) * 0.12) * 0.84
  @squash += @squash_speed
}
