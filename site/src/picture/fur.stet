// The hairs. Each simulated strand is drawn as a tuft of them, which follow its curve.
import browser
import random { Rng }
import ../rules/chance { between }
import ../rules/geometry { Vector, mix, xy }
import ../rules/moisture { Moisture, most_ice, wet_from }
import ../rules/strand { Curve, Root, Strand }
import ./frost { frost_white }
import ./pen { Pen, hsl }

// A tuft has a few broad, dark hairs underneath, and many fine, bright ones on top. The fine ones
// have no width, and are drawn as thin lines, which a canvas draws far faster than shapes.
table Layer | hairs: Int | width: F64 | spread: F64 | trim: F64 | glow: F64 {
  under     | 2          | 16.0       | 14.0        | 0.1       | -0.15
  middle    | 4          | 7.0        | 18.0        | -0.1      | 0.0
  fine      | 8          | 0.0        | 17.0        | 0.2       | 0.14
}

// Wet fur darkens in this many steps, and the last is for a lock.
const wet_shades = 4

// `start` and `end` are how far to the side of its strand a hair begins and ends. `trim` is how
// much of the last link it falls short by, and `depth` how far behind the root it begins.
data Hair { start: F64, end: F64, trim: F64, depth: F64 }

data Wisp { layer: Layer, hairs: List<Hair>, shades: List<Text> }

pub type Tuft { wisps: List<Wisp> }

pub fn grow_tufts(strands: [Strand]) -> List<Tuft> {
  var rng = random.new(7)
  strands.map(strand => {
    glow = glow_at(strand.root) + between(edit rng, -0.04, 0.04)
    Tuft { wisps: Layer.all.map(layer => grow_wisp(edit rng, layer, glow + layer.glow)) }
  })
}

fn grow_wisp(edit rng: Rng, layer: Layer, glow: F64) -> Wisp {
  hairs = List.filled_by(layer.hairs, i => {
    side = ((F64(i) + rng.float()) / F64(layer.hairs) * 2.0 - 1.0) * layer.spread
    end = side * 1.25 + between(edit rng, -8.0, 8.0)
    Hair { start: side, end, trim: layer.trim + between(edit rng, -0.25, 0.35), depth: rng.float() }
  })

  shades = List.filled_by(wet_shades + 1, step => fur_color(glow, F64(step) / F64(wet_shades)))
  Wisp { layer, hairs, shades }
}

// He's lit from the top left, and has a pale bib. His head and arms shade his tummy.
fn glow_at(root: Root) -> F64 {
  slope = root.part.slope(root.at)
  light = slope.dot(xy(-0.07, -0.12))
  match root.part {
    :head => 0.56 + light
    :left_arm | :right_arm => 0.47 + light
    :left_leg | :right_leg => 0.22 + slope.y * 0.14
    :tummy => {
      from_bib = ((root.at - xy(0.0, -335.0)) / xy(150.0, 160.0)).length()
      bib = ((1.0 - from_bib) * 2.6).clamp(0.0, 1.0)
      shadow = ((-root.at.y - 310.0) / 150.0).clamp(0.0, 1.0)
      0.44 + light + bib * 0.55 - shadow * 0.28
    }
  }
}

// The glow runs from 0 for the deep red of his shadows to 1 for the cream of his bib.
fn fur_color(glow: F64, wetness: F64) -> Text {
  hue = mix(-12.0, 40.0, glow) - wetness * 13.0
  hsl(hue, mix(62.0, 96.0, glow) - wetness * 12.0, mix(33.0, 74.0, glow) * (1.0 - wetness * 0.28))
}

fn shade_of(moisture: Moisture, is_in_lock: Bool) -> Int {
  if is_in_lock { wet_shades } else { min(moisture.water, wet_from) * (wet_shades - 1) / wet_from }
}

pub fn Tuft.draw(self, pen: Pen, curve: Curve, moisture: Moisture, is_in_lock: Bool) {
  shade = shade_of(moisture, is_in_lock)
  guide = Guide(curve, shade)
  for wisp in @wisps {
    if wisp.layer.width > 0.0 {
      pen.fill_style = wisp.shades[shade]
      for hair in wisp.hairs { guide.fill_hair(pen, hair, wisp.layer.width) }
    } else {
      pen.stroke_style = wisp.shades[shade]
      guide.stroke_hairs(pen, wisp.hairs)
    }
  }
}

// Frost edges the end of each hair, and creeps further along it the more there is.
pub fn Tuft.draw_frost(self, pen: Pen, curve: Curve, moisture: Moisture) {
  guide = Guide(curve, shade_of(moisture, is_in_lock: false))
  bare = mix(0.8, 0.5, F64(moisture.ice) / F64(most_ice))
  pen.fill_style = frost_white
  for wisp in @wisps {
    for hair in wisp.hairs {
      (start, bend, end) = guide.arc(hair)
      last_bend = bend.mix(end, bare)
      from = start.mix(bend, bare).mix(last_bend, bare)
      fill_leaf(pen, from, last_bend, end, bulge: guide.tip_side * 2.6)
    }
  }
}

// What the hairs of a tuft follow: one arc that stands for the strand's three links.
type Guide {
  root: Vector,
  bend: Vector,
  tip: Vector,
  behind: Vector,
  last_link: Vector,
  root_side: Vector,
  tip_side: Vector,
}

// The wetter a tuft is, the more its hairs close to a point, as a paintbrush's do.
fn Guide.new(curve: Curve, shade: Int) -> Guide {
  openness = if shade == wet_shades { 0.04 } else { 1.0 - F64(shade) * 0.15 }
  Curve { root, inner, outer, tip } = curve
  Guide {
    root,
    bend: (inner + outer) * 0.85 - (root + tip) * 0.35,
    tip,
    behind: (root - inner) * 0.7,
    last_link: (tip - outer) * openness,
    root_side: (inner - root).perpendicular().normalize_or_zero(),
    tip_side: (tip - inner).perpendicular().normalize_or_zero() * openness,
  }
}

// Where a hair starts, bends and ends.
fn Guide.arc(self, hair: Hair) -> (Vector, Vector, Vector) {
  (start, end) = (@root_side * hair.start, @tip_side * hair.end)
  (@root + start * 0.8 + @behind * hair.depth, @bend + start, @tip + end - @last_link * hair.trim)
}

// A broad hair is a long leaf.
fn Guide.fill_hair(self, pen: Pen, hair: Hair, width: F64) {
  (start, bend, end) = @arc(hair)
  fill_leaf(pen, start, bend, end, bulge: @root_side * width)
}

// The outline goes out along one edge and back along the other.
fn fill_leaf(pen: Pen, start: Vector, bend: Vector, end: Vector, bulge: Vector) {
  pen.begin_path()
  pen.move_to(start.x, start.y)
  pen.quadratic_curve_to(bend.x + bulge.x, bend.y + bulge.y, end.x, end.y)
  pen.quadratic_curve_to(bend.x - bulge.x, bend.y - bulge.y, start.x, start.y)
  pen.fill()
}

fn Guide.stroke_hairs(self, pen: Pen, hairs: [Hair]) {
  pen.begin_path()
  for hair in hairs {
    (start, bend, end) = @arc(hair)
    pen.move_to(start.x, start.y)
    pen.quadratic_curve_to(bend.x, bend.y, end.x, end.y)
  }

  pen.stroke()
}
