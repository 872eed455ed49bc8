// The robin and the butterflies that come in spring.
import browser
import ../rules/geometry { Frame, xy }
import ./pen { Pen, fill_circle, fill_oval, fill_shape, mirrored, noise, placed, stroke_shape }

const horn_tip = xy(192.0, -828.0)
const wing_colors = ["#ffd23f", "#ffffff", "#b38cff", "#ff8fb3", "#6fd3ff", "#ffe98a"]

// They fly in from far off as the `warmth` goes from a half to 1.
pub fn draw_friends(pen: Pen, head: Frame, seconds: F64, warmth: F64) {
  if warmth <= 0.52 { return }
  distance = max(0.99 - warmth, 0.0) * 3000.0
  placed(pen, head.place(horn_tip) + xy(distance, -distance * 0.3), 0.9, () => {
    draw_robin(pen, flap: (seconds * 24.0).sin_full_range() * min(distance / 20.0, 1.0))
  })

  for i, color in wing_colors {
    time = seconds * (0.25 + noise(i, 1) * 0.2) + F64(i) * 2.0
    side = if i % 2 == 0 { 1.0 } else { -1.0 }
    x = side * (400.0 + distance) + time.sin_full_range() * 260.0
    y = -300.0 + (time * 1.7).sin_full_range() * 170.0 + (time * 13.0).sin_full_range() * 10.0
    placed(pen, xy(x, y), 1.0, () => {
      pen.rotate(time.cos_full_range() * 0.6)
      draw_butterfly(pen, color, spread: 0.65 + (time * 45.0).sin_full_range() * 0.35)
    })
  }
}

fn draw_robin(pen: Pen, flap: F64) {
  stroke_shape(pen, "#5a4038", 2.5, "M-4 0V-10M4 0V-10")
  fill_shape(pen, "#f5a623", "M-20 -40L-33 -35L-20 -31Z")
  fill_shape(pen, "#7a5545", "M-23 -34C-24 -54 2 -54 5 -36L38 -36C26 -2 -26 4 -23 -34Z")
  fill_oval(pen, "#ff7048", xy(-11.0, -21.0), 11.0, 13.0, tilt: -0.5)
  fill_oval(pen, "#5a4038", xy(11.0, -26.0 - flap * 9.0), 15.0, 7.0, tilt: -0.2 - flap)
  fill_circle(pen, "#1c1c2c", xy(-14.0, -39.0), 2.6)
}

fn draw_butterfly(pen: Pen, color: Str, spread: F64) {
  mirrored(pen, () => {
    pen.scale(spread, 1)
    fill_shape(pen, color, "M0 0C6 -28 36 -18 16 1C30 16 6 24 0 0Z")
  })

  fill_oval(pen, "#4a3550", xy(0.0, 0.0), 2.5, 10.0)
}
