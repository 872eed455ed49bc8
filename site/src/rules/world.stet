// Everything that's simulated, moved on in fixed ticks.
import random { Rng }
import ./bounce { is_in_air }
import ./bows { Bows, are_on_him, clips_only_to_groomed_fur, keeps_every_bow, moves_one_at_most }
import ./coat {
  Coat, are_same_strands, is_loose, is_same_hairstyle, is_snowed_on, keeps_ice, nothing_joined,
  specks_on,
}
import ./expression { Expression, Mood }
import ./feelings { Feelings, Remark }
import ./geometry { Vector, xy }
import ./grooming { Movement }
import ./icicles { has_same_ice, icicles_on, splitting_adds_no_icicle }
import ./joining { joined_by_the_rule }
import ./keepsake { Keepsake }
import ./monster { Monster }
import ./planting { plant_strands }
import ./save { Save }
import ./shake {
  is_set_off_by_load, is_shaking, runs_its_course, spares_bare_parts, takes_snowiest_next,
  too_heavy,
}
import ./shedding { Shed }
import ./snowball { Snowball, snowball_snow }
import ./snowfall { Snowfall, new_snow, snow_in, sprinkle }
import ./spray { Spray }
import ./strand { Lie, Strand, is_rooted }
import ./strokes { Stroke }
import ./thaw { Thaw, progress }
import ./undo { Undo }
import ./weather { Weather, breeze, ticks_per_round }
import ./wish { Favor, can_grant, has_come_true }
import ./wishes { Wishes, come_and_go }

pub const ticks_per_second = 60.0

const sky_above_horns = 10.0

// What comes off him counts toward spring for this long after a stroke, a snowball or a bounce.
const play_ticks = 900

// Something that has happened and can be heard.
pub type Cue = ruffle | comb | leap | landing | crack | splat | wind_up | shake | spring | cheer

pub type World {
  rng: Rng,
  weather: Weather,
  feelings: Feelings = Feelings(),
  play_ticks_left: Size = 0,
  cues: Set<Cue> = Set(),
  undo: Undo = Undo(),
  pub readonly ticks: Int = 0,
  // How far the child's view has risen to follow a leap.
  pub readonly view_lift: F64 = 0.0,
  pub readonly monster: Monster,
  // How his strands lay as they were planted, whatever was saved.
  pub readonly first_hairstyle: List<Lie>,
  pub readonly bows: Bows,
  pub readonly wishes: Wishes = Wishes(),
  pub readonly snowfall: Snowfall,
  pub readonly snowballs: List<Snowball> = [],
  pub readonly spray: Spray = Spray(),
  pub readonly thaw: Thaw = Thaw(),
  pub readonly expression: Expression = Expression(),
}
  claim @monster.coat.moisture.size == @monster.coat.strands.size
  claim every method {
    are_same_strands(old @monster.coat.strands, @monster.coat.strands)
  }
  // Only time, a hand, a comb, Oops or another tab changes his coat.
  claim every pub method except [advance, groom, take_back, take_up] {
    identical(@monster.coat, old @monster.coat)
  }
  // Only the weather and the comb change his locks at all. `groom` claims that a hand doesn't.
  claim every method except [advance, groom] {
    identical(@monster.coat.locks, old @monster.coat.locks)
  }
  // Only a hand, a comb, Oops or another tab changes how a strand lies.
  claim every method except [groom, take_back, take_up] {
    is_same_hairstyle(old @monster.coat.strands, @monster.coat.strands, stroked: [])
  }
  // Nothing but a stroke, Oops or another tab changes what there is to take back.
  claim every method except [groom, take_back, take_up] { identical(@undo, old @undo) }
  // Only as time passes does he gain snow, or go on with a shake.
  claim every pub method except [advance] {
    specks_on(@monster.coat) <= specks_on(old @monster.coat)
  }
  claim every pub method except [advance] { identical(@monster.shake, old @monster.shake) }
  // It takes a bounce or the spring to get ice off him. A hand, a comb or a shake won't.
  claim every method {
    if @thaw.season() == :winter and not old @monster.bounce.is_moving() {
      keeps_ice(old @monster.coat, @monster.coat)
    }
  }
  // Spring comes no nearer once nobody has played for 15 seconds.
  claim @play_ticks_left <= 15 * 60
  claim every method {
    if @play_ticks_left == 0 { progress(@thaw) <= progress(old @thaw) }
  }
  claim every method except [groom, throw_snowball, bounce] {
    @play_ticks_left <= old @play_ticks_left
  }
  // A bow that isn't in the box is on one of his strands, and in this tab only the Bow tool moves
  // one.
  claim are_on_him(@bows, @monster.coat.strands.size)
  claim every method except [tap_bow, take_up] { keeps_every_bow(old @bows, @bows) }
  // He gives a bow only as a wish ends, so no wish wins two.
  claim every method except [take_up] {
    @bows.all.size == old @bows.all.size or ends_wish_with_bow(old self, self)
  }
  // Only time, a hand, a comb, Oops or another tab ends a wish, and only a child sets him bouncing.
  claim every pub method except [advance, groom, take_back, take_up] {
    identical(@wishes, old @wishes)
  }
  claim every method except [bounce] {
    if @monster.bounce.is_moving() { old @monster.bounce.is_moving() }
  }

spec fn ends_wish_with_bow(before: World, after: World) -> Bool {
  before.wishes.standing is not none
    and after.wishes.standing is none
    and after.wishes.since == after.ticks
    and after.bows.all.size == min(before.bows.all.size + 1, 12)
}

// A favor grants his wish just if it's of the right kind and leaves the wish true. A wish that it
// leaves untrue still stands.
spec fn answers(favor: Favor, before: World, after: World) -> Bool {
  wish = before.wishes.standing
    else return after.wishes.standing is none
      and after.wishes.since == before.wishes.since
      and after.bows == before.bows
  if not has_come_true(wish, after.monster.coat) {
    after.wishes.standing == wish
      and after.wishes.since == before.wishes.since
      and after.bows == before.bows
  } else if can_grant(favor, wish) {
    ends_wish_with_bow(before, after)
      and (after.play_ticks_left == 0
        or progress(after.thaw) >= min(progress(before.thaw) + 30_000, 300_000))
  } else {
    after.wishes.standing is none
      and after.wishes.since == after.ticks
      and after.bows == before.bows
  }
}

// How a strand would lie if Oops were pressed now.
spec fn lie_after_oops(world: World, strand: Int) -> Lie {
  require 0 <= strand < world.monster.coat.strands.size

  world.undo.lies.get(strand) else world.monster.coat.strands[strand].lie
}

// A movement that turns no strand doesn't count. After the first of a stroke that turns one, Oops
// would give back the hairstyle from just before it, and the stroke's later movements don't change
// that. Oops gets to change only the strands that those movements find.
spec fn can_be_taken_back(movement: Movement, stroke: Stroke, before: World, after: World) -> Bool {
  (was, now) = (before.monster.coat.strands, after.monster.coat.strands)
  if is_same_hairstyle(was, now, stroked: []) { return identical(after.undo, before.undo) }
  found = movement.strands_in(before.monster.coat)
  after.undo.stroke == stroke and now.size == was.size and every i in 0..now.size {
    if before.undo.stroke == stroke {
      identical(lie_after_oops(after, i), lie_after_oops(before, i))
        and if after.undo.lies.has(i) { found.has(i) or before.undo.lies.has(i) }
    } else {
      identical(lie_after_oops(after, i), was[i].lie) and if after.undo.lies.has(i) { found.has(i) }
    }
  }
}

// Whether every strand lies as it did, and Oops would take back just what it would have.
spec fn turns_nothing(before: World, after: World) -> Bool {
  is_same_hairstyle(before.monster.coat.strands, after.monster.coat.strands, stroked: [])
    and identical(after.undo, before.undo)
}

spec fn has_landed(before: Monster, after: Monster) -> Bool {
  is_in_air(before.bounce) and not is_in_air(after.bounce)
}

spec fn snow_in_air(world: World) -> Int {
  snow_in(world.snowfall.flakes) + world.snowballs.size * snowball_snow
}

// The snow that has left the air in a tick, whether for him or for the ground.
spec fn most_landed(before: World, after: World) -> Int {
  from_cloud = new_snow(after.snowfall.flakes, is_snowing: after.thaw.season() == :winter)
  snow_in_air(before) + from_cloud - snow_in_air(after)
}

// His strands on a first visit.
spec fn first_strands(seed: Int) -> [Strand] {
  var rng = random.new(seed)
  plant_strands(edit rng)
}

spec fn wears(world: World, keepsake: Keepsake) -> Bool {
  strands = world.monster.coat.strands
  identical(world.bows, keepsake.bows)
    and strands.size == keepsake.hairstyle.size
    and every i in 0..strands.size { identical(strands[i].lie, keepsake.hairstyle[i]) }
}

// He has been standing in the snow for a while before the child comes, with the hairstyle and bows
// that were saved, if the save is sound.
pub fn World.new(seed: Int, saved: Str? = none) -> World {
  spec first = first_strands(seed)
  claim are_same_strands(first, result.monster.coat.strands)
  claim if saved is some(text)
      and Keepsake.read(text) is some(keepsake)
      and keepsake.fits(first.size) {
    wears(result, keepsake)
  } else {
    is_same_hairstyle(first, result.monster.coat.strands, stroked: [])
      and result.bows.all.size == 2
      and every bow in result.bows.all { bow.strand is none }
  }

  claim progress(result.thaw) == 0 and result.wishes.standing is none
  claim not result.monster.bounce.is_moving()
  claim not result.can_take_back()

  var rng = random.new(seed)
  var strands = plant_strands(edit rng), bows = Bows()
  first_hairstyle = strands.map(strand => strand.lie)
  if Save.read(saved, strands.size) is :sound(keepsake) {
    (strands, bows) = (keepsake.restyle(strands), keepsake.bows)
  }

  var monster = Monster(Coat(strands))
  weather = Weather(monster.coat)
  sprinkle(edit monster.coat, edit rng)
  for _ in 0..120 {
    // Nobody has bounced him yet.
    invariant not monster.bounce.is_moving()

    _ = monster.advance(_ => xy(0.0, 0.0))
    _ = weather.work_on(edit monster.coat, :winter, edit rng)
  }

  snowfall = Snowfall(edit rng)
  World { rng, weather, monster, first_hairstyle, bows, snowfall }
}

pub fn World.keepsake(self) -> Keepsake {
  claim wears(self, result)

  Keepsake { hairstyle: @monster.coat.hairstyle(), bows: @bows }
}

// Puts on the hairstyle and bows from another tab. His wish starts over, so that a leap which is
// still in the air here can't win a bow, and save it, just as that tab is saving too.
pub fn World.take_up(edit self, keepsake: Keepsake) {
  require keepsake.fits(@monster.coat.strands.size)
  claim wears(self, keepsake) and not @can_take_back()
  claim @wishes.standing is none and @wishes.since == @ticks
  claim identical(@thaw, old @thaw)
    and identical(@monster.coat.moisture, old @monster.coat.moisture)

  for strand, lie in keepsake.hairstyle { @monster.coat.restore(strand, lie) }
  (@bows, @undo) = (keepsake.bows, Undo())
  @wishes.start_over(@ticks)
}

pub fn World.seconds(self) -> F64 { F64(@ticks) / ticks_per_second }

// Moves on by one tick. His eyes follow `watched`. `headroom` is how far above the ground the child
// can see as he stands.
pub fn World.advance(edit self, watched: Vector? = none, headroom: F64 = F64.infinity()) {
  claim every strand in @monster.coat.strands { is_rooted(strand, @monster.pose) }

  // Strands join only when they're touching and both wet.
  claim joined_by_the_rule(old @monster.coat.locks, @monster.coat)

  // He shakes the snowiest part first.
  spec before = old @monster
  claim is_set_off_by_load(before.shake, @monster.shake, before.coat)
  claim takes_snowiest_next(before.shake, @monster.shake, before.coat)
  claim spares_bare_parts(before.shake, @monster.shake, before.coat)
  claim runs_its_course(before.shake, @monster.shake, before.coat)

  // A part that he isn't shaking loses only the snow that melts.
  claim every i, strand in before.coat.strands {
    is_shaking(@monster.shake, strand.root.part)
      or @monster.coat.moisture[i].snow >= before.coat.moisture[i].snow - @thaw.season().warmth
  }

  // Once he has shaken a part, it has no snow but what has only just landed.
  claim every i, strand in before.coat.strands {
    if @monster.shake.stage == :shaking(strand.root.part, 0) {
      @monster.coat.moisture[i].snow <= most_landed(old self, self)
    }
  }

  // All that he gains comes out of the air.
  claim specks_on(@monster.coat) <= specks_on(before.coat) + most_landed(old self, self)

  claim @play_ticks_left == max(old @play_ticks_left - 1, 0)

  // Time wins no bow but by a landing. Without one, his wishes only come and go.
  claim if has_landed(before, @monster) {
    @bows == old @bows or old @wishes.standing == :lose_ice
  } else {
    @bows == old @bows and come_and_go(old @wishes, @wishes, @ticks, @monster.coat)
  }

  claim if @wishes.standing is some(wish) {
    @ticks - @wishes.since < 60 * 60 and not has_come_true(wish, @monster.coat)
  }

  @ticks += 1
  @age_play(1)
  @move_monster()
  @lift_view(headroom)
  prove snow_in_air(self) == snow_in_air(old self)
  prove specks_on(@monster.coat) <= specks_on(before.coat)
  @snowfall.advance(
    edit @monster.coat,
    @monster.pose,
    is_snowing: @thaw.season() == :winter,
    edit @rng,
  )
  prove specks_on(@monster.coat) <= specks_on(before.coat) + most_landed(old self, self)
  if @ticks % ticks_per_round == 0 {
    drops = @weather.work_on(edit @monster.coat, @thaw.season(), edit @rng)
    @spray.add(drops, burst: 0.0, edit @rng)
  }

  prove specks_on(@monster.coat) <= specks_on(before.coat) + most_landed(old self, self)
  @fly_snowballs()
  @spray.advance()
  @thaw.advance()
  @wishes.advance(@ticks, @monster.coat)
  @feelings.advance(@ticks)
  @expression.advance(@mood(), watched)
}

// Makes the child's last play this many ticks older. Time that isn't simulated does that too.
pub fn World.age_play(edit self, ticks: Size) { @play_ticks_left -= min(@play_ticks_left, ticks) }

// Returns what has happened since the last call, with no cue twice.
pub fn World.take_cues(edit self) -> Set<Cue> { replace(edit @cues, Set()) }

fn World.move_monster(edit self) {
  claim specks_on(@monster.coat) <= specks_on(old @monster.coat)
  claim is_set_off_by_load(old @monster.shake, @monster.shake, old @monster.coat)
  claim takes_snowiest_next(old @monster.shake, @monster.shake, old @monster.coat)
  claim spares_bare_parts(old @monster.shake, @monster.shake, old @monster.coat)
  claim runs_its_course(old @monster.shake, @monster.shake, old @monster.coat)
  claim if has_landed(old @monster, @monster) {
    answers(:landing, old self, self)
  } else {
    identical(@wishes, old @wishes) and identical(@bows, old @bows)
  }

  seconds = @seconds()
  (was_calm, was_grounded) = (@monster.shake.stage == :calm, @monster.bounce.height == 0.0)
  was_winding_up = @monster.shake.stage is :winding_up(_)
  outcome = @monster.advance(at => breeze(at, seconds))
  @cast_off(outcome.shed, burst: 13.0)
  if outcome.landing is not none { @receive(:landing) }
  if was_winding_up and @monster.shake.stage == :calm { @feelings.relieve(@ticks) }

  if was_grounded and @monster.bounce.height > 0.0 { @cues.add(:leap) }
  if outcome.landing is not none { @cues.add(:landing) }
  if outcome.shed.any(shed => shed.form == :ice) { @cues.add(:crack) }
  if was_calm and @monster.shake.stage != :calm { @cues.add(:wind_up) }
  if @monster.shake.stage is :shaking(_, ticks_left) and ticks_left % 8 == 1 { @cues.add(:shake) }
}

// Snowballs go up and down with the view, so that each lands where the finger was.
fn World.lift_view(edit self, headroom: F64) {
  claim @snowballs.size == old @snowballs.size

  lift = max(@monster.posture.reach(@monster.bounce) + sky_above_horns - headroom, 0.0)
  for edit snowball in @snowballs { snowball.target.y -= lift - @view_lift }
  @view_lift = lift
}

// The point of the stage that now shows where `in_view` does as he stands.
pub fn World.under(self, in_view: Vector) -> Vector { in_view - xy(0.0, @view_lift) }

fn World.fly_snowballs(edit self) {
  claim is_snowed_on(old @monster.coat, @monster.coat, snow_in_air(old self) - snow_in_air(self))

  for edit snowball in @snowballs { snowball.ticks_flown += 1 }
  for done, snowball in @snowballs.filter(snowball => snowball.has_landed()) {
    invariant is_snowed_on(old @monster.coat, @monster.coat, done * snowball_snow)

    if snowball.splat(edit @monster.coat, @monster.pose) { @feelings.react(:surprised, @ticks) }
    @cues.add(:splat)
    crumb = Shed { form: :snow, amount: 70, at: snowball.target, velocity: xy(0.0, 2.0) }
    @spray.add(List.filled(18, crumb), burst: 11.0, edit @rng)
  }

  spec flying = @snowballs
  @snowballs.retain(snowball => not snowball.has_landed())
  prove @snowballs.size == flying.count(snowball => not snowball.has_landed())
}

pub fn World.throw_snowball(edit self, target: Vector) {
  @play_ticks_left = play_ticks
  @snowballs.push(Snowball { target })
}

// What he's stroked with. `burst` is how hard it scatters what comes off him.
pub table Groomer | mood: Mood | cue: Cue | burst: F64 | favor: Favor {
  hand            | :tickled   | :ruffle  | 5.0        | :hand
  comb            | :blissful  | :comb    | 3.0        | :comb
}

// Makes one movement of a stroke, and returns whether that turned a strand.
pub fn World.groom(
  edit self,
  groomer: Groomer,
  movement: Movement,
  stroke: Stroke,
) -> ignorable Bool {
  spec coat = old @monster.coat
  claim is_same_hairstyle(coat.strands, @monster.coat.strands, stroked: movement.strands_in(coat))
  claim can_be_taken_back(movement, stroke, old self, self)
  claim if movement.from == movement.to { turns_nothing(old self, self) }
  claim result == not turns_nothing(old self, self)
  claim if movement.strands_in(coat).is_empty() {
    identical(self, old self)
  } else {
    answers(if groomer == :comb { :comb } else { :hand }, old self, self) and @play_ticks_left > 0
  }

  claim if groomer == :hand { identical(@monster.coat.locks, coat.locks) }
  claim if groomer == :comb {
    nothing_joined(coat.locks, @monster.coat.locks)
      and has_same_ice(coat, @monster.coat)
      and icicles_on(@monster.coat) <= icicles_on(coat)
      and every strand in movement.strands_in(coat) { is_loose(@monster.coat.locks, strand) }
  }

  if movement.strands_in(@monster.coat).is_empty() { return false }
  @play_ticks_left = play_ticks
  @feelings.react(groomer.mood, @ticks)
  @cues.add(groomer.cue)
  hairstyle = @monster.coat.hairstyle()
  fallen = match groomer {
    :hand => grooming.ruffle(edit @monster.coat, movement, edit @rng)
    :comb => grooming.comb(edit @monster.coat, movement)
  }

  proof if groomer == :comb {
    splitting_adds_no_icicle(coat, @monster.coat, coat.strands.size)
  }

  has_turned = @undo.record(stroke, hairstyle, @monster.coat.hairstyle())
  @cast_off(fallen, groomer.burst)
  @receive(groomer.favor)
  has_turned
}

pub fn World.can_take_back(self) -> Bool { @undo.stroke is not none }

// This is Oops. If the stroke is still going on, the rest of it counts as a new one.
pub fn World.take_back(edit self) {
  claim every i, strand in @monster.coat.strands {
    identical(strand.lie, lie_after_oops(old self, i))
  }

  // It works only once.
  claim not @can_take_back()
  claim if old @can_take_back() {
    @remark() == :all_better and answers(:oops, old self, self)
  } else {
    identical(self, old self)
  }

  // No child loses a bow or any spring by it, or gains any by stroking and taking back.
  claim identical(@bows, old @bows) and identical(@thaw, old @thaw)
  claim identical(@monster.coat.moisture, old @monster.coat.moisture)

  if not @can_take_back() { return }
  @undo.apply(edit @monster.coat)
  @feelings.say(:all_better, @ticks)

  // A wish that this makes true ends now, or a finger that's still down would be thanked for it.
  _ = @wishes.receive(:oops, @ticks, @monster.coat)
}

pub fn World.bounce(edit self) {
  @play_ticks_left = play_ticks
  @monster.bounce.start()
}

pub fn World.tap_bow(edit self, at: Vector) {
  claim moves_one_at_most(old @bows, @bows)
  claim clips_only_to_groomed_fur(old @bows, @bows, @monster.coat)
  claim identical(@thaw, old @thaw)

  match @bows.tap(at, @monster.coat) {
    :missed => {}
    :moved => @feelings.hush()
    :refused(refusal) => @feelings.say(:refusal(refusal), @ticks)
  }
}

// He keeps his hairstyle and his bows.
pub fn World.bring_back_winter(edit self) { @thaw.start_over() }

fn World.cast_off(edit self, fallen: [Shed], burst: F64) {
  claim progress(@thaw) >= progress(old @thaw)

  was_winter = @thaw.season() == :winter
  if @play_ticks_left > 0 {
    for shed in fallen { @thaw.count(shed) }
  }

  if was_winter and @thaw.season() == :spring { @cues.add(:spring) }
  @spray.add(fallen, burst, edit @rng)
}

// He thanks the child if what they've just done grants his wish.
fn World.receive(edit self, favor: Favor) {
  claim answers(favor, old self, self)

  if not @wishes.receive(favor, @ticks, @monster.coat) { return }
  gift = @bows.add()
  @feelings.say(:thanks(gift), @ticks)
  @cues.add(:cheer)

  // A leap that was left in a hidden tab can land long after the child last played.
  if @play_ticks_left > 0 and @thaw.season() == :winter {
    @thaw.count_wish()
    if @thaw.season() == :spring { @cues.add(:spring) }
  }
}

pub fn World.remark(self) -> Remark? { @feelings.remark_at(@ticks) }

pub fn World.mood(self) -> Mood {
  if @monster.shake.stage is :winding_up(_) { return :straining }
  if @monster.shake.stage is :shaking(_, _) { return :tickled }
  if @remark() is some(:thanks(_)) { return :excited }
  if @feelings.relief_at(@ticks) is some(relief) { return relief }
  if @monster.bounce.is_moving() { return :excited }
  if @feelings.reaction_at(@ticks) is some(reaction) { return reaction }
  if @monster.coat.snow() > too_heavy * 4 / 5 { return :burdened }
  if @thaw.season() == :spring { :happy } else { :patient }
}
