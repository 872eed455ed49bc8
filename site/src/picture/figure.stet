// Draws the monster, a part at a time from back to front.
import browser
import ../rules/body { Part }
import ../rules/monster { Monster }
import ./fur { Tuft }
import ./pen { Pen, fill_oval, within }

const undercoat = "#a8352a"

pub fn draw_monster(pen: Pen, monster: Monster, tufts: [Tuft], pixel: F64) {
  coat = monster.coat
  var is_in_lock = List.filled(coat.strands.size, false)
  for lock in coat.clumps() {
    for member in lock { is_in_lock[member] = true }
  }

  for part in Part.all {
    within(pen, monster.pose.frame(part), () => {
      fill_oval(
        pen,
        undercoat,
        part.center,
        part.radii.x - 12.0,
        part.radii.y - 12.0,
        tilt: part.tilt,
      )
    })

    pen.line_width = pixel
    for i, strand in coat.strands {
      if strand.root.part != part { continue }
      tufts[i].draw(pen, strand.curve(), coat.moisture[i], is_in_lock[i])
    }
  }
}
