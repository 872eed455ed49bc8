// His leaps, and the view that rises with them.
part of world

const sky_above_horns = 10.0

pub fn World.bounce(edit self) {
  @play_ticks_left = play_ticks
  @monster.bounce.start()
}

// Snowballs go up and down with the view, so that each lands where the finger was.
fn World.lift_view(edit self, headroom: F64) {
  claim @snowballs.size == old @snowballs.size

  lift = max(@monster.posture.reach(@monster.bounce) + sky_above_horns - headroom, 0.0)
  for edit snowball in @snowballs { snowball.target.y -= lift - @view_lift }
  @view_lift = lift
}

// The point of the stage that now shows where `in_view` does as he stands.
pub fn World.under(self, in_view: Vector) -> Vector { in_view - xy(0.0, @view_lift) }

spec fn has_landed(before: Monster, after: Monster) -> Bool {
  is_in_air(before.bounce) and not is_in_air(after.bounce)
}
