// A twin is a `World` that a test plays with as it does the page, to know what that should show.
import test_tabs { BrowserTab }
import ../../keeper
import ../../picture/camera { Camera }
import ../../rules/body { Part }
import ../../rules/bows { knot_on }
import ../../rules/geometry { Vector, xy }
import ../../rules/world { World }
import ./readings { color, stored }
import ./visitor { set_up }

// The world that `open_page` leaves on the screen.
pub fn opened_world() -> World {
  var world = World(keeper.seed)
  for _ in 0..30 { world.advance() }
  world
}

// Reloads the tab, and returns the world that's then on the screen.
pub fn reload(tab: BrowserTab) -> World {
  var twin = World(keeper.seed, saved: stored(tab))
  tab.reload()
  _ = set_up(tab)
  run_frames(edit twin, 2)
  twin
}

// Moves a twin on as the page would in that many of its frames, in a test's usual window.
pub fn run_frames(edit twin: World, frames: Int) {
  for _ in 0..frames * 15 { twin.advance(headroom: Camera(1280.0, 800.0).headroom) }
}

// This matches `bounce_to_the_top`.
pub fn bounce_twin_to_the_top(edit twin: World) {
  for _ in 0..2 { twin.bounce() }
  run_frames(edit twin, 4)
  twin.bounce()
  run_frames(edit twin, 3)
}

// Where one of the twin's bows is tied, in the view.
pub fn knot(twin: World, bow: Int) -> Vector {
  strand = twin.bows.all[bow].strand else panic("it's in the box")
  knot_on(twin.monster.coat.strands[strand]) + xy(0.0, twin.view_lift)
}

// Peeking shows his strands against his undercoat, so each of the twin's should hide some of that.
pub fn check_strands_shown(tab: BrowserTab, twin: World) {
  joints = twin.monster.coat.strands.filter_map(strand => {
    joint = strand.curve().outer
    is_hidden =
      Part.all[Int(strand.root.part) + 1..].any(nearer => twin.monster.pose.covers(nearer, joint))
    if is_hidden { none } else { some(joint + xy(0.0, twin.view_lift)) }
  })

  expect not joints.any(joint => is_undercoat(tab, joint))
  expect joints.any(joint => is_undercoat(tab, joint + 5.0))
}

fn is_undercoat(tab: BrowserTab, at: Vector) -> Bool {
  seen = color(tab, at.x, at.y)
  (seen.r, seen.g, seen.b) == (0xb5, 0x34, 0x29)
}
