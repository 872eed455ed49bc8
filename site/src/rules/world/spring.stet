// Spring, which comes nearer only while a child is playing.
part of world

// What comes off him counts toward spring for this long after a stroke, a snowball or a bounce.
const play_ticks = 900

fn World.cast_off(edit self, fallen: [Shed], burst: F64) {
  claim progress(@thaw) >= progress(old @thaw)

  was_winter = @thaw.season() == :winter
  if @play_ticks_left > 0 {
    for shed in fallen { @thaw.count(shed) }
  }

  if was_winter and @thaw.season() == :spring { @cues.add(:spring) }
  @spray.add(fallen, burst, edit @rng)
}

// Makes the child's last play this many ticks older. Time that isn't simulated does that too.
pub fn World.age_play(edit self, ticks: Size) { @play_ticks_left -= min(@play_ticks_left, ticks) }

// He keeps his hairstyle and his bows.
pub fn World.bring_back_winter(edit self) { @thaw.start_over() }
