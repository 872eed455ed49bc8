// What's under his fur, and what sticks out of it.
import browser
import ../rules/body { Part }
import ../rules/geometry { Frame, from_angle, xy }
import ./face { ivory, shaded_skin, skin }
import ./pen { Pen, fill_oval, fill_shape, mirrored, stroke_shape, within }

const undercoat = "#b53429"
const horn = "M105 -700C175 -712 205 -750 184 -822Q184 -834 196 -826C280 -770 266 -670 160 -630Z"

pub fn draw_skin(pen: Pen, part: Part) {
  match part {
    :head => mirrored(pen, () => draw_horn(pen))
    :left_arm | :right_arm => draw_paw(pen, part)
    :left_leg | :right_leg => draw_foot(pen, part)
    :tummy => {}
  }

  fill_oval(pen, undercoat, part.center, part.radii.x - 8.0, part.radii.y - 8.0, tilt: part.tilt)
}

fn draw_horn(pen: Pen) {
  fill_shape(pen, ivory, horn)
  pen.clip(Path2D(horn))
  stroke_shape(
    pen,
    "#e9c48f",
    11.0,
    "M176 -786Q210 -782 240 -806M176 -758Q218 -738 262 -758M160 -736Q196 -698 250 -706",
  )
  stroke_shape(pen, "#a8765a38", 26.0, "M196 -826C280 -770 266 -670 160 -630")
}

fn draw_paw(pen: Pen, arm: Part) {
  across = from_angle(arm.tilt)
  wrist = arm.center + across.perpendicular() * (arm.radii.y + 28.0)
  within(pen, Frame { across, down: across.perpendicular(), origin: wrist }, () => {
    fill_oval(pen, shaded_skin, xy(0.0, 0.0), 50.0, 58.0)
    for x in [-32.0, 32.0, 0.0] {
      y = 46.0 - x.abs() * 0.35
      fill_oval(pen, ivory, xy(x * 1.25, y + 28.0), 8.0, 15.0, tilt: -x * 0.008)
      fill_oval(pen, skin, xy(x, y), 16.5, 30.0, tilt: -x * 0.008)
    }
  })
}

fn draw_foot(pen: Pen, leg: Part) {
  middle = leg.center.x * 1.12
  fill_oval(pen, shaded_skin, xy(leg.center.x, -70.0), 48.0, 60.0)
  fill_oval(pen, shaded_skin, xy(middle, -26.0), 88.0, 38.0)
  for offset in [-52.0, 52.0, 0.0] {
    toe = xy(middle + offset, -6.0 - offset.abs() * 0.08)
    fill_oval(pen, skin, toe, 27.0, 23.0)
    fill_oval(pen, ivory, toe + xy(offset * 0.08, 13.0), 12.0, 10.0)
  }
}
