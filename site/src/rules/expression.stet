// The look on his face.
import ./body { face_center }
import ./geometry { Vector, mix, xy }

// `eyes` and `mouth` are how far open they are, from 0 to 1. A smile below 0 is a frown.
pub table Mood | eyes: F64 | mouth: F64 | smile: F64 | brows: F64 {
  patient      | 0.78      | 0.0        | 0.8        | 0.0
  happy        | 0.95      | 0.5        | 1.0        | 0.5
  tickled      | 0.0       | 0.9        | 1.0        | 0.7
  blissful     | 0.0       | 0.0        | 1.2        | 0.4
  excited      | 1.0       | 1.0        | 0.9        | 1.0
  surprised    | 1.0       | 0.7        | -0.1       | 1.0
  burdened     | 0.55      | 0.0        | -0.3       | -0.3
  straining    | 0.0       | 0.1        | -0.6       | -1.0
  relieved     | 0.5       | 0.25       | 0.9        | 0.9
}

pub type Expression {
  pub readonly eyes: F64 = Mood.patient.eyes,
  pub readonly mouth: F64 = Mood.patient.mouth,
  pub readonly smile: F64 = Mood.patient.smile,
  pub readonly brows: F64 = Mood.patient.brows,
  // Where he's looking. Its length is under 1.
  pub readonly gaze: Vector = xy(0.0, 0.0),
}

pub fn Expression.new() -> Expression { Expression {} }

// Eases one tick nearer to a mood. With nothing to watch, he looks at the child.
pub fn Expression.advance(edit self, mood: Mood, watched: Vector?) {
  @eyes = mix(@eyes, mood.eyes, 0.22)
  @mouth = mix(@mouth, mood.mouth, 0.16)
  @smile = mix(@smile, mood.smile, 0.12)
  @brows = mix(@brows, mood.brows, 0.16)
  toward = (watched else face_center) - face_center
  @gaze = @gaze.mix(toward / (toward.length() + 90.0), 0.15)
}

test "his face settles into a mood, and his eyes turn to what he's watching" {
  var expression = Expression()
  for _ in 0..120 {
    expression.advance(:surprised, face_center + xy(-270.0, 0.0))
  }

  expect expression.mouth.is_near(0.7, 0.001) and expression.eyes.is_near(1.0, 0.001)
  expect (expression.gaze - xy(-0.75, 0.0)).length() < 0.001
}
