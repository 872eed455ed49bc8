// The bows that he's wearing.
import ../rules/bows { Bows, knot_on }
import ../rules/coat { Coat }
import ../rules/geometry { Frame }
import ../tools { bow_picture }
import ./pen { Pen, draw_picture, within }

const bow_scale = 0.85

// Each sits across its strand, and in front of all his fur and snow, where a child can tap it.
pub fn draw_bows(pen: Pen, bows: Bows, coat: Coat) {
  for bow in bows.all {
    strand = coat.strands[bow.strand else continue]
    curve = strand.curve()
    down = (curve.outer - curve.inner).normalize_or_zero() * bow_scale
    within(pen, Frame { across: -down.perpendicular(), down, origin: knot_on(strand) }, () => {
      draw_picture(pen, bow_picture(bow.ribbon))
    })
  }
}
