// The view through his fur, which shows the simulated strands and the lock that each is in.
import browser
import ../rules/coat { Coat }
import ./pen { Pen, fill_circle, hsl }

// A lock has a color of its own. A loose strand is blue if it's wet, and otherwise pale.
pub fn draw_bare_strands(pen: Pen, coat: Coat, lock: [Size]) {
  loose_color = if coat.moisture[lock[0]].is_wet() { "#6fd3ff" } else { "#ffd9b0a0" }
  color = if lock.size > 1 { hsl(50.0 + F64(lock[0] * 67 % 250), 100.0, 68.0) } else { loose_color }
  pen.stroke_style = color
  pen.line_width = if lock.size > 1 { 4.5 } else { 2.2 }
  for strand in lock {
    curve = coat.strands[strand].curve()
    pen.begin_path()
    for joint in [curve.root, curve.inner, curve.outer, curve.tip] { pen.line_to(joint.x, joint.y) }
    pen.stroke()
    fill_circle(pen, color, curve.root, 4.5)
  }
}
