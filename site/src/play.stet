// The page's state, and what the child can do to it.
import ./rules/body { Part }
import ./rules/geometry { Vector, xy }
import ./rules/grooming { Movement }
import ./rules/save { Save, to_take_up }
import ./rules/strokes { Mover, Spot, Strokes }
import ./rules/tally { Tally }
import ./rules/world { World, ticks_per_second }
import ./saving
import ./sounds
import ./speech { speech }
import ./tools { Tool }

// A hidden tab gets no frames, so a long gap counts as this many seconds.
const longest_frame = 0.25

// Every child meets the same monster.
pub const seed = 3

// The save as this tab last read or wrote it.
var last_seen = saving.load()

pub var world = World(seed, saved: @last_seen)
pub live tally = Tally(@world.monster.coat)
pub live spring_percent = @world.thaw.percent()
pub live boxed = @world.bows.boxed()
pub live wish = @world.wishes.standing
pub live wish_percent = @world.wishes.percent()
pub live gift = if @world.remark() is some(:thanks(ribbon)) { ribbon } else { none }
pub live can_take_back = @world.can_take_back()
pub live words = speech(@world, @tally)

pub var tool = Tool.ruffle

// Whether his strands are shown in place of his hairs.
pub var is_peeking = false

// Where the tool is, if it's anywhere. A finger stays put as the view follows a leap, so the
// points in this file are in the view, and `World.under` finds them on the stage.
var hand: Vector? = none
pub live hand_on_stage = @hand.map(at => @world.under(at))

var strokes = Strokes()
pub live is_pressing = @strokes.is_any_finger_down()

// The part of a tick that the last frame left over.
var ticks_owed = 0.0

live keepsake = @world.keepsake()

// What this tab opened with, or last took up or tried to save.
var last_kept = @keepsake

// A change is saved at once, and nothing else ever is.
task keep_changes {
  restart on @keepsake

  save_changes()
}

fn save_changes() {
  claim before saving.save(_) { saving.load called }

  catch_up()
  if @keepsake == @last_kept { return }
  @last_kept = @keepsake
  text = @keepsake.write()
  if saving.save(text) { @last_seen = text }
}

// A tab that's frozen isn't told of another's saves, so it also looks as it comes back.
task follow_other_tabs {
  loop {
    await Window.wait_for(["storage", "visibilitychange", "pageshow"])
    catch_up()
  }
}

// Takes up whatever another tab has saved since this one last looked.
fn catch_up() {
  claim saving.save never called

  text = saving.load()
  if text == @last_seen { return }
  count = @world.monster.coat.strands.size
  (was, now) = (Save.read(@last_seen, count), Save.read(text, count))
  @last_seen = text
  @world.take_up(to_take_up(now, was, @world.bows, @world.first_hairstyle) else return)
  @last_kept = @keepsake
  @strokes.end()
}

pub fn pass_time(seconds: F64, headroom: F64) {
  // He waits while the tab is hidden, but the child has still been away.
  @world.age_play(((seconds - longest_frame) * ticks_per_second).to_int_clamped(low: 0))
  @ticks_owed += seconds.clamp(0.0, longest_frame) * ticks_per_second
  while @ticks_owed >= 0.5 {
    @ticks_owed -= 1.0
    @world.advance(watched: @hand_on_stage, headroom: headroom)
  }

  for cue in @world.take_cues() { sounds.make(cue) }
}

pub fn pick_up(picked: Tool) { @tool = picked }

pub fn toggle_peeking() { @is_peeking = not @is_peeking }

pub fn bounce() {
  catch_up()
  @world.bounce()
}

pub fn take_back() {
  claim before World.take_back(_) { saving.load called }

  catch_up()
  @world.take_back()
  @strokes.end()
}

pub fn bring_back_winter() {
  // A new monster wouldn't have his hairstyle.
  claim World.new never called

  @world.bring_back_winter()
}

// Makes everything as on a first visit.
pub fn start_over() {
  @world = World(seed)
  @last_kept = @keepsake
  saving.erase()
  @last_seen = saving.load()
  (@tool, @is_peeking, @hand, @strokes) = (Tool.ruffle, false, none, Strokes())
  sounds.turn_on()
}

pub fn press(pointer: Int, spot: Spot) {
  claim before groom(_, _, _) { saving.load called }
  claim before World.tap_bow(_, _) { saving.load called }

  catch_up()
  at = spot.in_view
  @hand = at
  @strokes.press(pointer, spot)
  if @tool == :snowball { @world.throw_snowball(@world.under(at)) }
  if @tool == :bow { @world.tap_bow(@world.under(at)) }
  groom(at, at, :finger(pointer))
}

// A tap that slips doesn't even move the tool.
pub fn move(pointer: Int, to: Spot) {
  claim before groom(_, _, _) { saving.load called }

  catch_up()
  if @strokes.is_down(pointer) {
    from = @strokes.move(pointer, to) else return
    groom(from, to.in_view, :finger(pointer))
  }

  @hand = to.in_view
}

// The keys move the tool through his fur, starting from his tummy, and can't lose it off the stage.
pub fn nudge(by: Vector, time: F64) {
  claim before groom(_, _, _) { saving.load called }

  catch_up()
  @strokes.press_arrow(time)
  from = @hand else Part.tummy.center
  to = (from + by).max(xy(-420.0, -840.0)).min(xy(420.0, 0.0))
  @hand = to
  groom(from, to, :arrow)
}

pub fn throw_from_hand() {
  catch_up()
  target = hold(:snowball)
  @world.throw_snowball(target)
}

pub fn tap_bow_from_hand() {
  claim before World.tap_bow(_, _) { saving.load called }

  catch_up()
  at = hold(:bow)
  @world.tap_bow(at)
}

// Picks up a tool by its key, and returns where on the stage it is.
fn hold(picked: Tool) -> Vector {
  at = @hand else Part.tummy.center
  (@tool, @hand) = (picked, some(at))
  @world.under(at)
}

pub fn release(pointer: Int) { @strokes.lift(pointer) }

pub fn leave(pointer: Int) {
  release(pointer)
  @hand = none
}

// A button that's let go in another window is never reported.
task release_all {
  loop {
    await Window.wait_for(["blur"])
    @strokes.lift_all()
  }
}

fn groom(from: Vector, to: Vector, mover: Mover) {
  groomer = @tool.groomer else return
  movement = Movement { from: @world.under(from), to: @world.under(to) }
  if @world.groom(groomer, movement, @strokes.stroke_for(mover)) { @strokes.join(mover) }
}
