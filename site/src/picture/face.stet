// His face, drawn around its own center.
import browser
import math { tau }
import ../rules/body { face_outline, face_radii }
import ../rules/expression { Expression }
import ../rules/geometry { Frame, Vector, mix, xy }
import ./pen { Pen, fill_circle, fill_oval, fill_shape, mirrored, stroke_shape, within }

pub const skin = "#7fd0c6"
pub const shaded_skin = "#55aeb0"
pub const ivory = "#fff6df"
const ink = "#26344f"

const smiling_eye = "M-24 8Q0 -18 24 8"
const screwed_up_eye = "M22 -12L-20 4L24 14"

pub fn draw_face(pen: Pen, expression: Expression, seconds: F64) {
  fill_oval(pen, shaded_skin, xy(0.0, 0.0), face_outline.x, face_outline.y)
  fill_oval(pen, skin, xy(0.0, 9.0), face_radii.x - 8.0, face_radii.y - 4.0)
  mirrored(pen, () => {
    fill_oval(pen, "#ffa3b0e0", xy(100.0, 10.0), 23.0, 15.0)
    draw_brow(pen, expression.brows)
  })

  openness = expression.eyes * blink(seconds)
  for side in [-1.0, 1.0] {
    within(pen, Frame { origin: xy(side * 50.0, -30.0) }, () => {
      if openness > 0.15 {
        draw_eye(pen, openness, expression.gaze - xy(side * 0.15, 0.0))
      } else {
        pen.scale(side, 1)
        stroke_shape(
          pen,
          ink,
          7.0,
          if expression.smile < 0.0 { screwed_up_eye } else { smiling_eye },
        )
      }
    })
  }

  draw_mouth(pen, expression)
  fill_shape(pen, "#3b5f86", "M-23 2Q-23 -10 0 -10Q23 -10 23 2Q21 17 0 20Q-21 17 -23 2Z")
  fill_oval(pen, "#ffffff70", xy(-7.0, -3.0), 9.0, 3.5, tilt: -0.1)
}

// This is 1 but for a moment every few seconds.
fn blink(seconds: F64) -> F64 { min((seconds.floor_mod(4.3) - 3.4).abs() * 8.0, 1.0) }

fn draw_brow(pen: Pen, lift: F64) {
  (inner, outer) = (-72.0 - lift * 9.0, -66.0 - lift * 2.0)
  stroke_shape(pen, "#b8362c", 11.0, "M28 {inner}Q54 {inner - 8.0} 76 {outer}")
}

fn draw_eye(pen: Pen, openness: F64, gaze: Vector) {
  fill_oval(pen, shaded_skin, xy(0.0, 0.0), 33.0, 34.0)
  pen.begin_path()
  pen.ellipse(0, 0, 30, 31, 0, 0, tau)
  pen.clip()
  lid = mix(30.0, -34.0, openness)
  pen.clip(Path2D("M-32 {lid + 4.0}Q0 {lid - 10.0} 32 {lid + 4.0}V34H-32Z"))
  fill_circle(pen, "#ffffff", xy(0.0, 0.0), 33.0)
  pupil = gaze * 13.0 + xy(0.0, 2.0)
  fill_circle(pen, "#8a4a1f", pupil, 18.0)
  fill_circle(pen, ink, pupil, 13.0)
  fill_circle(pen, "#ffffff", pupil + xy(-6.0, -7.0), 5.5)
  fill_circle(pen, "#ffffffb0", pupil + xy(6.0, 6.0), 2.5)
}

fn draw_mouth(pen: Pen, expression: Expression) {
  width = 58.0 + expression.smile * 24.0
  corner = 46.0 - expression.smile * 20.0
  top = 44.0 + expression.smile * 34.0 - expression.mouth * 34.0
  bottom = top + 3.0 + expression.mouth * 96.0
  outline = "M{-width} {corner}Q0 {top} {width} {corner}Q0 {bottom} {-width} {corner}Z"
  fill_shape(pen, "#5c1b3a", outline)
  within(pen, Frame {}, () => {
    pen.clip(Path2D(outline))
    fill_oval(pen, "#ff7f93", xy(0.0, (corner + bottom) / 2.0), 34.0, 22.0)
  })

  stroke_shape(pen, ink, 5.5, outline)

  // A tusk stands on his lower lip, halfway from the middle to each corner.
  mirrored(pen, () => {
    pen.translate(width / 2.0, mix(corner, bottom, 0.375))
    pen.rotate((corner - bottom) / width * 0.3)
    fill_shape(pen, ivory, "M-11 1Q-10 -17 2 -26Q12 -15 11 -2Z")
  })
}
