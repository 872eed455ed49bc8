// The marks on the part that he has a wish for.
import browser
import math { tau }
import ../rules/body { Part, Pose, face_center, face_outline }
import ../rules/geometry { Frame, xy }
import ../rules/wish { Way, Wish }
import ../tools { arrow, outline_color, wish_color }
import ./pen { Pen, draw_picture, within }

// The ring is this far outside the part's skin.
const ring_margin = 22.0

pub fn draw_marks(pen: Pen, wish: Wish, pose: Pose, seconds: F64) {
  part = match wish {
    :untangle(tangled) => tangled
    :style(styled, _) => styled
    :lose_ice => return
  }

  within(pen, Frame {}, () => {
    keep_off_face(pen, pose)
    within(pen, pose.frame(part), () => draw_ring(pen, part, seconds))
  })

  if wish is :style(_, way) {
    within(pen, pose.frame(part), () => draw_arrows(pen, part, way, seconds))
  }
}

// The ring round his tummy goes behind his face, or it would hide his mouth.
fn keep_off_face(pen: Pen, pose: Pose) {
  pen.begin_path()
  within(pen, pose.frame(:head), () => {
    pen.ellipse(face_center.x, face_center.y, face_outline.x, face_outline.y, 0, 0, tau)
    pen.rect(-2000, -2000, 4000, 4000)
  })

  pen.clip(:evenodd)
}

fn draw_ring(pen: Pen, part: Part, seconds: F64) {
  radii = part.radii + ring_margin
  width = 9.0 + (seconds * 4.0).sin_full_range() * 2.0
  pen.begin_path()
  pen.ellipse(part.center.x, part.center.y, radii.x, radii.y, part.tilt, 0, tau)
  pen.stroke_style = outline_color
  pen.line_width = width + 6.0
  pen.stroke()
  pen.stroke_style = wish_color
  pen.line_width = width
  pen.stroke()
}

// An arrow glides the way to stroke. His head has one on each side, clear of his face.
fn draw_arrows(pen: Pen, part: Part, way: Way, seconds: F64) {
  glide = way.direction * (seconds.floor_mod(1.0) * 40.0 - 20.0)
  offsets: List<F64> = if part == :head { [-190.0, 190.0] } else { [0.0] }
  for offset in offsets {
    across = way.direction * 1.3
    origin = part.center + xy(offset, 0.0) + glide
    within(
      pen,
      Frame { across, down: across.perpendicular(), origin },
      () => draw_picture(pen, arrow),
    )
  }
}
