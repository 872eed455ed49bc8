// How he opens, with or without a save, and takes up another tab's.
part of world

// He has been standing in the snow for a while before the child comes, with the hairstyle and bows
// that were saved, if the save is sound.
pub fn World.new(seed: Int, saved: Str? = none) -> World {
  spec first = first_strands(seed)
  claim are_same_strands(first, result.monster.coat.strands)
  claim if saved is some(text)
      and Keepsake.read(text) is some(keepsake)
      and keepsake.fits(first.size) {
    wears(result, keepsake)
  } else {
    is_same_hairstyle(first, result.monster.coat.strands, stroked: [])
      and result.bows.all.size == 2
      and every bow in result.bows.all { bow.strand is none }
  }

  claim progress(result.thaw) == 0 and result.wishes.standing is none
  claim not result.monster.bounce.is_moving()
  claim not result.can_take_back()

  var rng = random.new(seed)
  var strands = plant_strands(edit rng), bows = Bows()
  first_hairstyle = strands.map(strand => strand.lie)
  if Save.read(saved, strands.size) is :sound(keepsake) {
    (strands, bows) = (keepsake.restyle(strands), keepsake.bows)
  }

  var monster = Monster(Coat(strands))
  weather = Weather(monster.coat)
  sprinkle(edit monster.coat, edit rng)
  for _ in 0..120 {
    // Nobody has bounced him yet.
    invariant not monster.bounce.is_moving()

    _ = monster.advance(_ => xy(0.0, 0.0))
    _ = weather.work_on(edit monster.coat, :winter, edit rng)
  }

  snowfall = Snowfall(edit rng)
  World { rng, weather, monster, first_hairstyle, bows, snowfall }
}

// His strands on a first visit.
spec fn first_strands(seed: Int) -> [Strand] {
  var rng = random.new(seed)
  plant_strands(edit rng)
}

pub fn World.keepsake(self) -> Keepsake {
  claim wears(self, result)

  Keepsake { hairstyle: @monster.coat.hairstyle(), bows: @bows }
}

// Puts on the hairstyle and bows from another tab. His wish starts over, so that a leap which is
// still in the air here can't win a bow, and save it, just as that tab is saving too.
pub fn World.take_up(edit self, keepsake: Keepsake) {
  require keepsake.fits(@monster.coat.strands.size)
  claim wears(self, keepsake) and not @can_take_back()
  claim @wishes.standing is none and @wishes.since == @ticks
  claim identical(@thaw, old @thaw)
    and identical(@monster.coat.moisture, old @monster.coat.moisture)

  for strand, lie in keepsake.hairstyle { @monster.coat.restore(strand, lie) }
  (@bows, @undo) = (keepsake.bows, Undo())
  @wishes.start_over(@ticks)
}

spec fn wears(world: World, keepsake: Keepsake) -> Bool {
  strands = world.monster.coat.strands
  identical(world.bows, keepsake.bows)
    and strands.size == keepsake.hairstyle.size
    and every i in 0..strands.size { identical(strands[i].lie, keepsake.hairstyle[i]) }
}
