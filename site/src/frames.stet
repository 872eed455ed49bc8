// Turns the time between the browser's frames into the world's fixed ticks.
import ./keeper
import ./play
import ./rules/world { ticks_per_second }
import ./sounds

// A hidden tab gets no frames, so a long gap counts as this many seconds.
const longest_frame = 0.25

// The part of a tick that the last frame left over.
var ticks_owed = 0.0

// Reading the save in every frame would be slow. A landing can win a bow, but the keeper catches up
// before it saves that.
pub fn pass_time(seconds: F64, headroom: F64) {
  keeper.act_without_catching_up((edit world) => {
    // He waits while the tab is hidden, but the child has still been away.
    world.age_play(((seconds - longest_frame) * ticks_per_second).to_int_clamped(low: 0))
    @ticks_owed += seconds.clamp(0.0, longest_frame) * ticks_per_second
    while @ticks_owed >= 0.5 {
      @ticks_owed -= 1.0
      world.advance(watched: play.hand_on_stage(world), headroom: headroom)
    }

    for cue in world.take_cues() { sounds.make(cue) }
  })
}
