// The page's state, and what the child can do to it.
import ./rules/tally { Tally }
import ./rules/world { World, ticks_per_second }

// A hidden tab gets no frames, so a long gap counts as this many seconds.
const longest_frame = 0.25

// Every child meets the same monster.
pub const seed = 3

pub var world = World(seed)
pub live tally = Tally(@world.monster.coat)

// The part of a tick that the last frame left over.
var ticks_owed = 0.0

pub fn pass_time(seconds: F64) {
  @ticks_owed += seconds.clamp(0.0, longest_frame) * ticks_per_second
  while @ticks_owed >= 0.5 {
    @ticks_owed -= 1.0
    @world.advance()
  }
}
