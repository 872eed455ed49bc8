// Draws one frame of the whole scene.
import browser
import ../rules/geometry { Frame, Vector, from_angle }
import ../rules/world { World }
import ../tools { Tool, outline_color, outline_width }
import ./air { draw_distant_snow, draw_flakes, draw_snowballs, draw_spray }
import ./camera { Camera }
import ./figure { draw_monster }
import ./fur { Tuft }
import ./pen { Pen, fill_shape, set_frame, stroke_shape, within }

pub fn draw_scene(pen: Pen, camera: Camera, world: World, tufts: [Tuft], sharpness: F64) {
  view = camera.view(sharpness)
  set_frame(pen, view)
  pen.fill_style = "#3d4f8f"
  pen.fill_rect(-3000, -3000, 6000, 6000)
  draw_distant_snow(pen, camera, world.seconds(), thickness: 1.0)
  draw_monster(pen, world, tufts, pixel: 0.99 / view.across.x)
  draw_flakes(pen, world.snowfall.flakes)
  draw_spray(pen, world.spray.pieces)
  draw_snowballs(pen, world.snowballs)
}

// A tool is tilted and a little nearer until it's pressed into his fur.
pub fn draw_tool(pen: Pen, tool: Tool, at: Vector, is_pressed: Bool) {
  across = if is_pressed { from_angle(0.0) } else { from_angle(-0.3) * 1.1 }
  within(pen, Frame { across, down: across.perpendicular(), origin: at }, () => {
    for shape in tool.picture() {
      fill_shape(pen, shape.color, shape.outline)
      stroke_shape(pen, outline_color, outline_width, shape.outline)
    }
  })
}
