// Draws one frame of the whole scene.
import browser
import ../rules/world { World }
import ./air { draw_distant_snow, draw_flakes, draw_spray }
import ./camera { Camera }
import ./figure { draw_monster }
import ./fur { Tuft }
import ./pen { Pen, set_frame }

pub fn draw_scene(pen: Pen, camera: Camera, world: World, tufts: [Tuft], sharpness: F64) {
  view = camera.view(sharpness)
  set_frame(pen, view)
  pen.fill_style = "#3d4f8f"
  pen.fill_rect(-3000, -3000, 6000, 6000)
  draw_distant_snow(pen, camera, world.seconds(), thickness: 1.0)
  draw_monster(pen, world, tufts, pixel: 0.99 / view.across.x)
  draw_flakes(pen, world.snowfall.flakes)
  draw_spray(pen, world.spray.pieces)
}
