// What a tab takes up when it finds that the save has been changed under it.
import random
import ./bows { Bows, keeps_every_bow }
import ./keepsake { Keepsake }
import ./planting { plant_strands }

// Only "New monster" erases the save.
pub type Save = erased | damaged | sound(Keepsake)

pub fn Save.read(text: Str?, strand_count: Int) -> Save {
  keepsake = Keepsake.read(text else return :erased) else return :damaged
  if keepsake.fits(strand_count) { :sound(keepsake) } else { :damaged }
}

fn Save.bow_count(self) -> Int {
  if self is :sound(keepsake) { keepsake.bows.all.size } else { 0 }
}

// The tab has `own` bows, and last knew the save as `was`. With none, it keeps all that it has.
pub fn to_take_up(now: Save, was: Save, own: Bows, seed: Int) -> Keepsake? {
  claim (result is none) == (now is :damaged)
  claim if now is :sound(saved) and result is some(taken) {
    identical(taken.hairstyle, saved.hairstyle)
      and keeps_every_bow(saved.bows, taken.bows)
      and taken.bows.all.size
        == if own.all.size > was.bow_count() {
          max(own.all.size, saved.bows.all.size)
        } else {
          saved.bows.all.size
        }
  }

  match now {
    :erased => first_keepsake(seed)
    :damaged => none
    :sound(saved) => {
      // If the save was damaged, or saving failed, this tab may have bows that the other never
      // knew of.
      var taken = saved
      if own.all.size > was.bow_count() {
        while taken.bows.all.size < own.all.size { _ = taken.bows.add() }
      }

      taken
    }
  }
}

fn first_keepsake(seed: Int) -> Keepsake {
  var rng = random.new(seed)
  Keepsake { hairstyle: plant_strands(edit rng).map(strand => strand.lie), bows: Bows() }
}
