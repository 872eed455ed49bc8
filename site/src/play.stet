// What the child does, with fingers, keys and buttons.
import ./keeper
import ./rules/body { Part }
import ./rules/geometry { Vector, xy }
import ./rules/grooming { Movement }
import ./rules/strokes { Mover, Spot, Strokes }
import ./rules/world { World }
import ./sounds
import ./tools { Tool }

pub var tool = Tool.ruffle

// Whether his strands are shown in place of his hairs.
pub var is_peeking = false

// Where the tool is, if it's anywhere. A finger stays put as the view follows a leap, so the
// points in this file are in the view, and `World.under` finds them on the stage.
var hand: Vector? = none

var strokes = Strokes()
pub live is_pressing = @strokes.is_any_finger_down()

pub fn hand_on_stage(world: World) -> Vector? { @hand.map(at => world.under(at)) }

pub fn pick_up(picked: Tool) { @tool = picked }

pub fn toggle_peeking() { @is_peeking = not @is_peeking }

pub fn bounce() {
  claim before World.bounce(_) { keeper.load called }

  keeper.act((edit world) => world.bounce())
}

pub fn take_back() {
  claim before World.take_back(_) { keeper.load called }

  keeper.act((edit world) => world.take_back())
}

// This changes only Spring, which is this tab's own, so no other tab's save bears on it.
pub fn bring_back_winter() {
  // A new monster wouldn't have his hairstyle.
  claim World.new never called

  keeper.act_without_catching_up((edit world) => world.bring_back_winter())
}

// Makes everything as on a first visit.
pub fn start_over() {
  keeper.replace_monster()
  (@tool, @is_peeking, @hand, @strokes) = (Tool.ruffle, false, none, Strokes())
  sounds.turn_on()
}

pub fn press(pointer: Int, spot: Spot) {
  claim before World.groom(_, _, _, _) { keeper.load called }
  claim before World.tap_bow(_, _) { keeper.load called }
  claim before World.throw_snowball(_, _) { keeper.load called }

  at = spot.in_view
  @hand = at
  @strokes.press(pointer, spot)
  keeper.act((edit world) => {
    if @tool == :snowball { world.throw_snowball(world.under(at)) }
    if @tool == :bow { world.tap_bow(world.under(at)) }
    groom(edit world, at, at, :finger(pointer))
  })
}

pub fn move(pointer: Int, to: Spot) {
  claim before World.groom(_, _, _, _) { keeper.load called }

  moved_from = @strokes.move(pointer, to)

  // A tap that slips doesn't even move the tool.
  if moved_from is not none or not @strokes.is_down(pointer) { @hand = to.in_view }
  if moved_from is some(from) and @tool.groomer is not none {
    keeper.act((edit world) => groom(edit world, from, to.in_view, :finger(pointer)))
  } else {
    // This leaves him alone, and `act` would have all that's shown of him worked out again.
    keeper.catch_up()
  }
}

pub fn release(pointer: Int) { @strokes.lift(pointer) }

pub fn leave(pointer: Int) {
  release(pointer)
  @hand = none
}

// A button that's let go in another window is never reported.
task release_all {
  loop {
    await Window.wait_for(["blur"])
    @strokes.lift_all()
  }
}

// The keys move the tool through his fur, starting from his tummy, and can't lose it off the stage.
pub fn nudge(by: Vector, time: F64) {
  claim before World.groom(_, _, _, _) { keeper.load called }

  from = @hand else Part.tummy.center
  to = (from + by).max(xy(-420.0, -840.0)).min(xy(420.0, 0.0))
  @hand = to
  @strokes.press_arrow(time)
  keeper.act((edit world) => groom(edit world, from, to, :arrow))
}

pub fn throw_from_hand() {
  claim before World.throw_snowball(_, _) { keeper.load called }

  at = hold(:snowball)
  keeper.act((edit world) => world.throw_snowball(world.under(at)))
}

pub fn tap_bow_from_hand() {
  claim before World.tap_bow(_, _) { keeper.load called }

  at = hold(:bow)
  keeper.act((edit world) => world.tap_bow(world.under(at)))
}

// Picks up a tool by its key, and returns where it is.
fn hold(picked: Tool) -> Vector {
  at = @hand else Part.tummy.center
  (@tool, @hand) = (picked, some(at))
  at
}

fn groom(edit world: World, from: Vector, to: Vector, mover: Mover) {
  groomer = @tool.groomer else return

  // Oops and catching up leave nothing to take back, and so end any stroke that was going on.
  if not world.can_take_back() { @strokes.end() }
  movement = Movement { from: world.under(from), to: world.under(to) }
  if world.groom(groomer, movement, @strokes.stroke_for(mover)) { @strokes.join(mover) }
}
