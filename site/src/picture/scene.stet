// Draws one frame of the whole scene.
import browser
import ../rules/geometry { Vector, xy }
import ../rules/world { World }
import ../tools { Shape }
import ./air { draw_distant_snow, draw_flakes, draw_snowballs, draw_spray }
import ./camera { Camera }
import ./figure { draw_monster }
import ./friends { draw_friends }
import ./fur { Tuft, grow_tufts }
import ./landscape { draw_landscape, high_sky }
import ./marks { draw_marks }
import ./pen { Pen, draw_picture, fill_oval, new_pen, placed, resize, set_frame }
import ./ribbons { draw_bows }

// The landscape is kept on a canvas of its own, and only drawn again when one of these changes, or
// the browser resets its graphics.
data Outlook { camera: Camera, sharpness: F64, warmth: F64 }

pub type Painter { pen: Pen, tufts: List<Tuft>, backdrop: Pen, outlook: Outlook? = none }

pub fn Painter.new(pen: Pen, world: World) -> Painter {
  Painter { pen, tufts: grow_tufts(world.monster.coat.strands), backdrop: new_pen() }
}

// The canvas gets `sharpness` pixels to each of the window's.
pub fn Painter.draw(edit self, world: World, camera: Camera, sharpness: F64, is_peeking: Bool) {
  (pen, warmth) = (@pen, world.thaw.warmth)
  @update_backdrop(Outlook { camera, sharpness, warmth: warmth.round_to(2) })
  resize(pen, camera.size * sharpness)
  @draw_backdrop((world.view_lift * camera.scale * sharpness).round(), warmth.round_to(2))

  set_frame(pen, camera.view(sharpness))
  draw_distant_snow(pen, camera, world.seconds(), world.view_lift, thickness: 1.0 - warmth)
  pen.translate(0, world.view_lift)
  shadow = 1.0 - world.monster.bounce.height / 500.0
  fill_oval(pen, "#2a2f7a30", xy(0.0, 2.0), 300.0 * shadow, 34.0 * shadow)
  draw_monster(pen, world, @tufts, pixel: 0.99 / (camera.scale * sharpness), is_peeking)
  if world.wishes.standing is some(wish) {
    draw_marks(pen, wish, world.monster.pose, world.seconds())
  }

  draw_bows(pen, world.bows, world.monster.coat)
  draw_friends(pen, world.monster.pose.frame(:head), world.seconds(), warmth)
  draw_flakes(pen, world.snowfall.flakes)
  draw_spray(pen, world.spray.pieces)
  draw_snowballs(pen, world.snowballs)
}

fn Painter.update_backdrop(edit self, outlook: Outlook) {
  // A canvas that the browser has lost and given back is blank, and has forgotten its frame too.
  is_blank = @backdrop.get_transform().is_identity
  if @outlook == outlook and not is_blank { return }
  @outlook = outlook
  Outlook { camera, sharpness, warmth } = outlook
  resize(@backdrop, camera.size * sharpness)
  set_frame(@backdrop, camera.view(sharpness))
  draw_landscape(@backdrop, camera, warmth)
}

// As the view rises, the landscape slides down by `drop` pixels, under plain sky.
fn Painter.draw_backdrop(self, drop: F64, warmth: F64) {
  @pen.reset_transform()
  @pen.fill_style = high_sky(warmth)
  @pen.fill_rect(0, 0, F64(@pen.canvas.width), drop)
  @pen.draw_image(@backdrop.canvas, 0, drop)
}

// A tool is tilted and a little nearer until it's pressed into his fur.
pub fn Painter.draw_tool(self, picture: [Shape], at: Vector, is_pressed: Bool) {
  placed(@pen, at, if is_pressed { 1.0 } else { 1.1 }, () => {
    if not is_pressed { @pen.rotate(-0.3) }
    draw_picture(@pen, picture)
  })
}
