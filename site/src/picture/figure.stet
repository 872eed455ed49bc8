// Draws the monster, a part at a time from back to front.
import browser
import ../rules/body { Part, face_center }
import ../rules/coat { Coat }
import ../rules/world { World }
import ./face { draw_face }
import ./frost { draw_drifts, draw_tip }
import ./fur { Tuft }
import ./peek { draw_bare_strands }
import ./pen { Pen, within }
import ./skin { draw_skin }

// `pixel` is the size on the stage of one of the canvas's pixels.
pub fn draw_monster(pen: Pen, world: World, tufts: [Tuft], pixel: F64, is_peeking: Bool) {
  coat = world.monster.coat
  all_locks = coat.locks.by_leader()
  for part in Part.all {
    within(pen, world.monster.pose.frame(part), () => {
      draw_skin(pen, part)
      if part == :head {
        pen.translate(face_center.x, face_center.y)
        draw_face(pen, world.expression, world.seconds())
      }
    })

    locks = all_locks.filter(
      lock => lock.first() is some(first) and coat.strands[first].root.part == part
    )
    if is_peeking {
      for lock in locks { draw_bare_strands(pen, coat, lock) }
    } else {
      pen.line_width = pixel
      draw_fur(pen, coat, locks, tufts)
    }

    for lock in locks { draw_tip(pen, coat, lock, world.seconds()) }
    draw_drifts(pen, coat, part)
  }
}

// Wet locks and frosty tufts lie on top of the other fur, where they can be seen.
fn draw_fur(pen: Pen, coat: Coat, locks: [List<Size>], tufts: [Tuft]) {
  for lock in locks.sorted_by(lock => (lock.size > 1, coat.has_frost(lock))) {
    for strand in lock {
      tufts[strand].draw(
        pen,
        coat.strands[strand].curve(),
        coat.moisture[strand],
        is_in_lock: lock.size > 1,
      )
    }

    if coat.has_frost(lock) {
      tufts[lock[0]].draw_frost(pen, coat.strands[lock[0]].curve(), coat.moisture[lock[0]])
    }
  }
}
