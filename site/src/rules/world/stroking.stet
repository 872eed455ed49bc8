// Ruffling and combing him.
part of world

// What he's stroked with. `burst` is how hard it scatters what comes off him.
pub table Groomer | mood: Mood | cue: Cue | burst: F64 | favor: Favor {
  hand            | :tickled   | :ruffle  | 5.0        | :hand
  comb            | :blissful  | :comb    | 3.0        | :comb
}

// Makes one movement of a stroke, and returns whether that turned a strand.
pub fn World.groom(
  edit self,
  groomer: Groomer,
  movement: Movement,
  stroke: Stroke,
) -> ignorable Bool {
  spec coat = old @monster.coat
  claim is_same_hairstyle(coat.strands, @monster.coat.strands, stroked: movement.strands_in(coat))
  claim can_be_taken_back(movement, stroke, old self, self)
  claim if movement.from == movement.to { turns_nothing(old self, self) }
  claim result == not turns_nothing(old self, self)
  claim if movement.strands_in(coat).is_empty() {
    identical(self, old self)
  } else {
    answers(if groomer == :comb { :comb } else { :hand }, old self, self) and @play_ticks_left > 0
  }

  claim if groomer == :hand { identical(@monster.coat.locks, coat.locks) }
  claim if groomer == :comb {
    nothing_joined(coat.locks, @monster.coat.locks)
      and has_same_ice(coat, @monster.coat)
      and icicles_on(@monster.coat) <= icicles_on(coat)
      and every strand in movement.strands_in(coat) { is_loose(@monster.coat.locks, strand) }
  }

  if movement.strands_in(@monster.coat).is_empty() { return false }
  @play_ticks_left = play_ticks
  @feelings.react(groomer.mood, @ticks)
  @cues.add(groomer.cue)
  hairstyle = @monster.coat.hairstyle()
  fallen = match groomer {
    :hand => grooming.ruffle(edit @monster.coat, movement, edit @rng)
    :comb => grooming.comb(edit @monster.coat, movement)
  }

  proof if groomer == :comb {
    splitting_adds_no_icicle(coat, @monster.coat, coat.strands.size)
  }

  has_turned = @undo.record(stroke, hairstyle, @monster.coat.hairstyle())
  @cast_off(fallen, groomer.burst)
  @receive(groomer.favor)
  has_turned
}

// Whether every strand lies as it did, and Oops would take back just what it would have.
spec fn turns_nothing(before: World, after: World) -> Bool {
  is_same_hairstyle(before.monster.coat.strands, after.monster.coat.strands, stroked: [])
    and identical(after.undo, before.undo)
}
