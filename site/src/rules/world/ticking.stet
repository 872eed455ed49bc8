// What happens in each tick.
part of world

pub const ticks_per_second = 60.0

pub fn World.seconds(self) -> F64 { F64(@ticks) / ticks_per_second }

// Moves on by one tick. His eyes follow `watched`. `headroom` is how far above the ground the child
// can see as he stands.
pub fn World.advance(edit self, watched: Vector? = none, headroom: F64 = F64.infinity()) {
  claim every strand in @monster.coat.strands { is_rooted(strand, @monster.pose) }

  // Strands join only when they're touching and both wet.
  claim joined_by_the_rule(old @monster.coat.locks, @monster.coat)

  // He shakes the snowiest part first.
  spec before = old @monster
  claim is_set_off_by_load(before.shake, @monster.shake, before.coat)
  claim takes_snowiest_next(before.shake, @monster.shake, before.coat)
  claim spares_bare_parts(before.shake, @monster.shake, before.coat)
  claim runs_its_course(before.shake, @monster.shake, before.coat)

  // A part that he isn't shaking loses only the snow that melts.
  claim every i, strand in before.coat.strands {
    is_shaking(@monster.shake, strand.root.part)
      or @monster.coat.moisture[i].snow >= before.coat.moisture[i].snow - @thaw.season().warmth
  }

  // Once he has shaken a part, it has no snow but what has only just landed.
  claim every i, strand in before.coat.strands {
    if @monster.shake.stage == :shaking(strand.root.part, 0) {
      @monster.coat.moisture[i].snow <= most_landed(old self, self)
    }
  }

  // All that he gains comes out of the air.
  claim specks_on(@monster.coat) <= specks_on(before.coat) + most_landed(old self, self)

  claim @play_ticks_left == max(old @play_ticks_left - 1, 0)

  // Time wins no bow but by a landing. Without one, his wishes only come and go.
  claim if has_landed(before, @monster) {
    @bows == old @bows or old @wishes.standing == :lose_ice
  } else {
    @bows == old @bows and come_and_go(old @wishes, @wishes, @ticks, @monster.coat)
  }

  claim if @wishes.standing is some(wish) {
    @ticks - @wishes.since < 60 * 60 and not has_come_true(wish, @monster.coat)
  }

  @ticks += 1
  @age_play(1)
  @move_monster()
  @lift_view(headroom)
  prove snow_in_air(self) == snow_in_air(old self)
  prove specks_on(@monster.coat) <= specks_on(before.coat)
  @snowfall.advance(
    edit @monster.coat,
    @monster.pose,
    is_snowing: @thaw.season() == :winter,
    edit @rng,
  )
  prove specks_on(@monster.coat) <= specks_on(before.coat) + most_landed(old self, self)
  if @ticks % ticks_per_round == 0 {
    drops = @weather.work_on(edit @monster.coat, @thaw.season(), edit @rng)
    @spray.add(drops, burst: 0.0, edit @rng)
  }

  prove specks_on(@monster.coat) <= specks_on(before.coat) + most_landed(old self, self)
  @fly_snowballs()
  @spray.advance()
  @thaw.advance()
  @wishes.advance(@ticks, @monster.coat)
  @feelings.advance(@ticks)
  @expression.advance(@mood(), watched)
}

fn World.move_monster(edit self) {
  claim specks_on(@monster.coat) <= specks_on(old @monster.coat)
  claim is_set_off_by_load(old @monster.shake, @monster.shake, old @monster.coat)
  claim takes_snowiest_next(old @monster.shake, @monster.shake, old @monster.coat)
  claim spares_bare_parts(old @monster.shake, @monster.shake, old @monster.coat)
  claim runs_its_course(old @monster.shake, @monster.shake, old @monster.coat)
  claim if has_landed(old @monster, @monster) {
    answers(:landing, old self, self)
  } else {
    identical(@wishes, old @wishes) and identical(@bows, old @bows)
  }

  seconds = @seconds()
  (was_calm, was_grounded) = (@monster.shake.stage == :calm, @monster.bounce.height == 0.0)
  was_winding_up = @monster.shake.stage is :winding_up(_)
  outcome = @monster.advance(at => breeze(at, seconds))
  @cast_off(outcome.shed, burst: 13.0)
  if outcome.landing is not none { @receive(:landing) }
  if was_winding_up and @monster.shake.stage == :calm { @feelings.relieve(@ticks) }

  if was_grounded and @monster.bounce.height > 0.0 { @cues.add(:leap) }
  if outcome.landing is not none { @cues.add(:landing) }
  if outcome.shed.any(shed => shed.form == :ice) { @cues.add(:crack) }
  if was_calm and @monster.shake.stage != :calm { @cues.add(:wind_up) }
  if @monster.shake.stage is :shaking(_, ticks_left) and ticks_left % 8 == 1 { @cues.add(:shake) }
}
