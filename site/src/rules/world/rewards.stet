// Granting his wishes, and dressing him in the bows that they win.
part of world

// He thanks the child if what they've just done grants his wish.
fn World.receive(edit self, favor: Favor) {
  claim answers(favor, old self, self)

  if not @wishes.receive(favor, @ticks, @monster.coat) { return }
  gift = @bows.add()
  @feelings.say(:thanks(gift), @ticks)
  @cues.add(:cheer)

  // A leap that was left in a hidden tab can land long after the child last played.
  if @play_ticks_left > 0 and @thaw.season() == :winter {
    @thaw.count_wish()
    if @thaw.season() == :spring { @cues.add(:spring) }
  }
}

pub fn World.tap_bow(edit self, at: Vector) {
  claim moves_one_at_most(old @bows, @bows)
  claim clips_only_to_groomed_fur(old @bows, @bows, @monster.coat)
  claim identical(@thaw, old @thaw)

  match @bows.tap(at, @monster.coat) {
    :missed => {}
    :moved => @feelings.hush()
    :refused(refusal) => @feelings.say(:refusal(refusal), @ticks)
  }
}

// A favor grants his wish just if it's of the right kind and leaves the wish true. A wish that it
// leaves untrue still stands.
spec fn answers(favor: Favor, before: World, after: World) -> Bool {
  wish = before.wishes.standing
    else return after.wishes.standing is none
      and after.wishes.since == before.wishes.since
      and after.bows == before.bows
  if not has_come_true(wish, after.monster.coat) {
    after.wishes.standing == wish
      and after.wishes.since == before.wishes.since
      and after.bows == before.bows
  } else if can_grant(favor, wish) {
    ends_wish_with_bow(before, after)
      and (after.play_ticks_left == 0
        or progress(after.thaw) >= min(progress(before.thaw) + 30_000, 300_000))
  } else {
    after.wishes.standing is none
      and after.wishes.since == after.ticks
      and after.bows == before.bows
  }
}

spec fn ends_wish_with_bow(before: World, after: World) -> Bool {
  before.wishes.standing is not none
    and after.wishes.standing is none
    and after.wishes.since == after.ticks
    and after.bows.all.size == min(before.bows.all.size + 1, 12)
}
