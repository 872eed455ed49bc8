// Draws one frame of the whole scene.
import browser
import ../rules/world { World }
import ./camera { Camera }
import ./figure { draw_monster }
import ./fur { Tuft }
import ./pen { Pen, set_frame }

pub fn draw_scene(pen: Pen, camera: Camera, world: World, tufts: [Tuft], sharpness: F64) {
  view = camera.view(sharpness)
  set_frame(pen, view)
  pen.fill_style = "#3d4f8f"
  pen.fill_rect(-3000, -3000, 6000, 6000)
  draw_monster(pen, world, tufts, 0.99 / view.across.x)
}
