// Whether what happens is heard.
import ./rules/world { Cue }

// No test can hear the speaker, so every sound goes through this port, where a test can see it.
pub port Sound {
  play(cue: Cue)
}

pub var is_on = true

pub fn toggle() { @is_on = not @is_on }

pub fn turn_on() { @is_on = true }

pub fn make(cue: Cue) {
  if @is_on { Sound.play(cue) }
}
