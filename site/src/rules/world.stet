// Everything that's simulated, moved on in fixed ticks. This file has the state, and the rules that
// every method keeps. The methods are in world/, by subject, with the spec functions on each.
import random { Rng }
import ./bounce { is_in_air }
import ./bows { Bows, are_on_him, clips_only_to_groomed_fur, keeps_every_bow, moves_one_at_most }
import ./coat {
  Coat, are_same_strands, is_loose, is_same_hairstyle, is_snowed_on, keeps_ice, nothing_joined,
  specks_on,
}
import ./expression { Expression, Mood }
import ./feelings { Feelings, Remark }
import ./geometry { Vector, xy }
import ./grooming { Movement }
import ./icicles { has_same_ice, icicles_on, splitting_adds_no_icicle }
import ./joining { joined_by_the_rule }
import ./keepsake { Keepsake }
import ./monster { Monster }
import ./planting { plant_strands }
import ./save { Save }
import ./shake {
  is_set_off_by_load, is_shaking, runs_its_course, spares_bare_parts, takes_snowiest_next,
  too_heavy,
}
import ./shedding { Shed }
import ./snowball { Snowball, snowball_snow }
import ./snowfall { Snowfall, new_snow, snow_in, sprinkle }
import ./spray { Spray }
import ./strand { Lie, Strand, is_rooted }
import ./strokes { Stroke }
import ./thaw { Thaw, progress }
import ./undo { Undo }
import ./weather { Weather, breeze, ticks_per_round }
import ./wish { Favor, can_grant, has_come_true }
import ./wishes { Wishes, come_and_go }

part world/opening
part world/ticking
part world/stroking
part world/oops
part world/snow
part world/leaping
part world/spring
part world/rewards
part world/moods

pub type World {
  rng: Rng,
  weather: Weather,
  feelings: Feelings = Feelings(),
  play_ticks_left: Size = 0,
  cues: Set<Cue> = Set(),
  undo: Undo = Undo(),
  pub readonly ticks: Int = 0,
  // How far the child's view has risen to follow a leap.
  pub readonly view_lift: F64 = 0.0,
  pub readonly monster: Monster,
  // How his strands lay as they were planted, whatever was saved.
  pub readonly first_hairstyle: List<Lie>,
  pub readonly bows: Bows,
  pub readonly wishes: Wishes = Wishes(),
  pub readonly snowfall: Snowfall,
  pub readonly snowballs: List<Snowball> = [],
  pub readonly spray: Spray = Spray(),
  pub readonly thaw: Thaw = Thaw(),
  pub readonly expression: Expression = Expression(),
}
  claim @monster.coat.moisture.size == @monster.coat.strands.size
  claim every method {
    are_same_strands(old @monster.coat.strands, @monster.coat.strands)
  }
  // Only time, a hand, a comb, Oops or another tab changes his coat.
  claim every pub method except [advance, groom, take_back, take_up] {
    identical(@monster.coat, old @monster.coat)
  }
  // Only the weather and the comb change his locks at all. `groom` claims that a hand doesn't.
  claim every method except [advance, groom] {
    identical(@monster.coat.locks, old @monster.coat.locks)
  }
  // Only a hand, a comb, Oops or another tab changes how a strand lies.
  claim every method except [groom, take_back, take_up] {
    is_same_hairstyle(old @monster.coat.strands, @monster.coat.strands, stroked: [])
  }
  // Nothing but a stroke, Oops or another tab changes what there is to take back.
  claim every method except [groom, take_back, take_up] { identical(@undo, old @undo) }
  // Only as time passes does he gain snow, or go on with a shake.
  claim every pub method except [advance] {
    specks_on(@monster.coat) <= specks_on(old @monster.coat)
  }
  claim every pub method except [advance] { identical(@monster.shake, old @monster.shake) }
  // It takes a bounce or the spring to get ice off him. A hand, a comb or a shake won't.
  claim every method {
    if @thaw.season() == :winter and not old @monster.bounce.is_moving() {
      keeps_ice(old @monster.coat, @monster.coat)
    }
  }
  // Spring comes no nearer once nobody has played for 15 seconds.
  claim @play_ticks_left <= 15 * 60
  claim every method {
    if @play_ticks_left == 0 { progress(@thaw) <= progress(old @thaw) }
  }
  claim every method except [groom, throw_snowball, bounce] {
    @play_ticks_left <= old @play_ticks_left
  }
  // A bow that isn't in the box is on one of his strands, and in this tab only the Bow tool moves
  // one.
  claim are_on_him(@bows, @monster.coat.strands.size)
  claim every method except [tap_bow, take_up] { keeps_every_bow(old @bows, @bows) }
  // He gives a bow only as a wish ends, so no wish wins two.
  claim every method except [take_up] {
    @bows.all.size == old @bows.all.size or ends_wish_with_bow(old self, self)
  }
  // Only time, a hand, a comb, Oops or another tab ends a wish, and only a child sets him bouncing.
  claim every pub method except [advance, groom, take_back, take_up] {
    identical(@wishes, old @wishes)
  }
  claim every method except [bounce] {
    if @monster.bounce.is_moving() { old @monster.bounce.is_moving() }
  }
