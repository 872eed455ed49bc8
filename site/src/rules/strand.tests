import math { pi }

const root = Root { part: :tummy, at: xy(10.0, -300.0) }

fn hanging() -> Strand { Strand(root, 60.0, Lie { angle: pi / 2.0 }) }

fn settle(edit strand: Strand, forces: Forces = Forces {}) {
  for _ in 0..300 { strand.sway(Frame {}, forces) }
}

test "a strand that lies downward hangs straight down" {
  var strand = hanging()
  settle(edit strand)
  expect (strand.curve().tip - xy(10.0, -240.0)).length() < 0.01
}

test "a strand goes back to the way that it was stroked, even after a gale" {
  var strand = hanging()
  strand.stroke(Lie { angle: 0.0 }, 1.0)
  settle(edit strand)
  stroked = strand.curve().tip
  expect stroked.x > 65.0

  settle(edit strand, Forces { wind: xy(-9.0, 2.0) })
  expect strand.curve().tip.x < 0.0
  settle(edit strand)
  expect (strand.curve().tip - stroked).length() < 0.01
}

test "a weightless strand lies just as it was stroked, and turns with his skin" {
  turn = each(0.0, 0.8)
  var strand = hanging()
  strand.stroke(Lie { angle: 0.3, curl: 0.5 }, 1.0)
  for _ in 0..300 {
    strand.sway(Frame.turning_about(xy(0.0, 0.0), turn), Forces { weight: 0.0 })
  }

  for i, angle in [0.3, 0.8, 1.3] {
    expect strand.links[i].y.atan2(strand.links[i].x).is_near(angle + turn, 1e-6)
  }
}

test "a heavy strand droops" {
  var light = Strand(root, 60.0, Lie { angle: 0.0 })
  var heavy = copy light
  settle(edit light)
  settle(edit heavy, Forces { weight: 4.0 })
  expect heavy.curve().tip.y > light.curve().tip.y + 10.0
}

test "however it's thrown about, it keeps its root and length" (jolts: List<(i16, i16, F64, F64)>) {
  var strand = hanging()
  for (x, y, gust, slant) in jolts {
    moved = xy(F64(x), F64(y))
    strand.flick(moved)
    spine = Spine { tip: moved, heading: xy(slant, 1.0), lie: Lie { angle: slant, curl: gust } }
    strand.sway(Frame { origin: moved }, Forces { wind: xy(gust, 1.0), spine })
    Curve { root: start, inner, outer, tip } = strand.curve()
    expect start == root.at + moved
    length = (inner - start).length() + (outer - inner).length() + (tip - outer).length()
    expect length.is_near(60.0, 1e-6)
  }
}
