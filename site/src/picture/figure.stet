// Draws the monster, a part at a time from back to front.
import browser
import ../rules/body { Part, face_center }
import ../rules/world { World }
import ./face { draw_face }
import ./fur { Tuft }
import ./pen { Pen, within }
import ./skin { draw_skin }

pub fn draw_monster(pen: Pen, world: World, tufts: [Tuft], pixel: F64) {
  coat = world.monster.coat
  var is_in_lock = List.filled(coat.strands.size, false)
  for lock in coat.clumps() {
    for member in lock { is_in_lock[member] = true }
  }

  for part in Part.all {
    within(pen, world.monster.pose.frame(part), () => {
      draw_skin(pen, part)
      if part == :head {
        pen.translate(face_center.x, face_center.y)
        draw_face(pen, world.expression, world.seconds())
      }
    })

    pen.line_width = pixel
    for i, strand in coat.strands {
      if strand.root.part != part { continue }
      tufts[i].draw(pen, strand.curve(), coat.moisture[i], is_in_lock[i])
    }
  }
}
