// Snowballs, and the account of the snow that lands on him.
part of world

pub fn World.throw_snowball(edit self, target: Vector) {
  @play_ticks_left = play_ticks
  @snowballs.push(Snowball { target })
}

fn World.fly_snowballs(edit self) {
  claim is_snowed_on(old @monster.coat, @monster.coat, snow_in_air(old self) - snow_in_air(self))

  for edit snowball in @snowballs { snowball.ticks_flown += 1 }
  for done, snowball in @snowballs.filter(snowball => snowball.has_landed()) {
    invariant is_snowed_on(old @monster.coat, @monster.coat, done * snowball_snow)

    if snowball.splat(edit @monster.coat, @monster.pose) { @feelings.react(:surprised, @ticks) }
    @cues.add(:splat)
    crumb = Shed { form: :snow, amount: 70, at: snowball.target, velocity: xy(0.0, 2.0) }
    @spray.add(List.filled(18, crumb), burst: 11.0, edit @rng)
  }

  spec flying = @snowballs
  @snowballs.retain(snowball => not snowball.has_landed())
  prove @snowballs.size == flying.count(snowball => not snowball.has_landed())
}

spec fn snow_in_air(world: World) -> Int {
  snow_in(world.snowfall.flakes) + world.snowballs.size * snowball_snow
}

// The snow that has left the air in a tick, whether for him or for the ground.
spec fn most_landed(before: World, after: World) -> Int {
  from_cloud = new_snow(after.snowfall.flakes, is_snowing: after.thaw.season() == :winter)
  snow_in_air(before) + from_cloud - snow_in_air(after)
}
