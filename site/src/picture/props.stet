// The small things in the landscape. Each stands on the origin.
import browser
import math { tau }
import ../rules/geometry { from_angle, xy }
import ./pen { Pen, fill_circle, fill_oval, fill_shape, noise, placed, stroke_shape }
import ./tint { tint }

const wall_colors = ["#c9566b", "#e8b25c", "#5d8fc9"]
const petal_colors = ["#9b6cf0", "#ffd23f", "#ff8fb3", "#ffffff", "#ff7a59"]

pub fn draw_fir(pen: Pen, color: Str, warmth: F64) {
  fill_shape(pen, "#5a4560", "M-3 0V-14H3V0Z")
  for tier in 0..3 {
    placed(pen, xy(0.0, -52.0 - F64(tier) * 16.0), 1.0 - F64(tier) * 0.2, () => {
      fill_shape(pen, color, "M0 0L30 40Q0 48 -30 40Z")
      pen.global_alpha = 1.0 - warmth.powi(2)
      fill_shape(pen, "#e6ecff", "M0 0L19 26Q10 32 4 25Q-6 36 -22 30Z")
    })
  }
}

pub fn draw_cottage(pen: Pen, number: Int, warmth: F64) {
  fill_shape(pen, wall_colors[number.floor_mod(wall_colors.size)], "M-28 0V-30H10V-60H19V-30H28V0Z")
  fill_shape(pen, tint(0xf6f8ff, 0x7d4a52, warmth.powi(3)), "M-35 -26L-22 -51H22L35 -26Z")
  fill_shape(pen, "#ffe9a0", "M-21 -20h10v10h-10ZM11 -20h10v10h-10Z")
  fill_shape(pen, "#4a3550", "M-5 0V-15Q0 -22 5 -15V0Z")
}

pub fn draw_flower(pen: Pen, number: Int) {
  color = petal_colors[number.floor_mod(petal_colors.size)]
  pen.rotate(noise(number, 11) * 0.4 - 0.2)
  stroke_shape(pen, "#35904a", 3.0, "M0 0Q2 -14 0 -30")
  fill_shape(pen, "#35904a", "M0 0Q-14 -4 -15 -20Q-3 -14 0 0Q14 -3 16 -16Q4 -12 0 0Z")
  if noise(number, 12) < 0.5 {
    fill_shape(pen, color, "M-10 -48L-4 -42L0 -51L4 -42L10 -48Q13 -27 0 -27Q-13 -27 -10 -48Z")
    return
  }

  for petal in 0..6 {
    angle = F64(petal) * tau / 6.0
    fill_oval(pen, color, xy(0.0, -36.0) + from_angle(angle) * 8.0, 6.5, 4.2, tilt: angle)
  }

  fill_circle(pen, "#f5a623", xy(0.0, -36.0), 4.5)
}
