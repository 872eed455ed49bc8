// Taking back the last stroke.
part of world

pub fn World.can_take_back(self) -> Bool { @undo.stroke is not none }

// This is Oops. If the stroke is still going on, the rest of it counts as a new one.
pub fn World.take_back(edit self) {
  claim every i, strand in @monster.coat.strands {
    identical(strand.lie, lie_after_oops(old self, i))
  }

  // It works only once.
  claim not @can_take_back()
  claim if old @can_take_back() {
    @remark() == :all_better and answers(:oops, old self, self)
  } else {
    identical(self, old self)
  }

  // No child loses a bow or any spring by it, or gains any by stroking and taking back.
  claim identical(@bows, old @bows) and identical(@thaw, old @thaw)
  claim identical(@monster.coat.moisture, old @monster.coat.moisture)

  if not @can_take_back() { return }
  @undo.apply(edit @monster.coat)
  @feelings.say(:all_better, @ticks)

  // A wish that this makes true ends now, or a finger that's still down would be thanked for it.
  _ = @wishes.receive(:oops, @ticks, @monster.coat)
}

// How a strand would lie if Oops were pressed now.
spec fn lie_after_oops(world: World, strand: Int) -> Lie {
  require 0 <= strand < world.monster.coat.strands.size

  world.undo.lies.get(strand) else world.monster.coat.strands[strand].lie
}

// A movement that turns no strand doesn't count. After the first of a stroke that turns one, Oops
// would give back the hairstyle from just before it, and the stroke's later movements don't change
// that. Oops gets to change only the strands that those movements find.
spec fn can_be_taken_back(movement: Movement, stroke: Stroke, before: World, after: World) -> Bool {
  (was, now) = (before.monster.coat.strands, after.monster.coat.strands)
  if is_same_hairstyle(was, now, stroked: []) { return identical(after.undo, before.undo) }
  found = movement.strands_in(before.monster.coat)
  after.undo.stroke == stroke and now.size == was.size and every i in 0..now.size {
    if before.undo.stroke == stroke {
      identical(lie_after_oops(after, i), lie_after_oops(before, i))
        and if after.undo.lies.has(i) { found.has(i) or before.undo.lies.has(i) }
    } else {
      identical(lie_after_oops(after, i), was[i].lie) and if after.undo.lies.has(i) { found.has(i) }
    }
  }
}
