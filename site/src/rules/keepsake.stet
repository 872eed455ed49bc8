// What's kept from one visit to the next. It has no roots or lengths, so no save can change those.
import json { Json }
import ./bows { Bows, are_on_him }
import ./coat { are_same_strands }
import ./strand { Lie, Strand }

// Strokes that go round and round wind an angle up, but none of them gets near these limits.
const widest_angle = 1e9
const tightest_curl = 1.0

// The hairstyle has a lie for each strand, in the order that they're planted.
pub data Keepsake { hairstyle: List<Lie>, bows: Bows }
pub Keepsake is Json { is_saved = true }

// Returns none for a text that's damaged, which includes any whose bows break their rules.
pub fn Keepsake.read(text: Str) -> Keepsake? {
  json.decode_saved<Keepsake>(text) catch _ { none }
}

pub fn Keepsake.write(self) -> Text { json.encode(self) }

pub proof fn reads_back(keepsake: Keepsake) {
  claim identical(Keepsake.read(keepsake.write()), some(keepsake))
}

// Whether it could have been kept from a monster with this many strands.
pub fn Keepsake.fits(self, strand_count: Int) -> Bool {
  claim if result {
    @hairstyle.size == strand_count and are_on_him(@bows, strand_count)
  }

  @hairstyle.size == strand_count
    and @hairstyle.all(lie => lie.angle.abs() <= widest_angle and lie.curl.abs() <= tightest_curl)
    and @bows.all.all(
      bow => bow.strand is none or bow.strand is some(strand) and 0 <= strand < strand_count
    )
}

pub fn Keepsake.restyle(self, strands: [Strand]) -> List<Strand> {
  proved require @hairstyle.size == strands.size
  claim are_same_strands(strands, result)
  claim every i, lie in @hairstyle { identical(result[i].lie, lie) }

  List.filled_by(strands.size, i => Strand(strands[i].root, strands[i].length, @hairstyle[i]))
}
