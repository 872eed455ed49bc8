// What the save turns out to hold, and what a tab takes up when another has changed it.
import ./bows { Bows, keeps_every_bow }
import ./keepsake { Keepsake }
import ./strand { Lie }

// Only "New monster" erases the save.
pub type Save = erased | damaged | sound(Keepsake)

// This alone decides whether a save is fit to use, both as he opens and as a tab catches up.
pub fn Save.read(text: Str?, strand_count: Int) -> Save {
  keepsake = Keepsake.read(text else return :erased) else return :damaged
  if keepsake.fits(strand_count) { :sound(keepsake) } else { :damaged }
}

fn Save.bow_count(self) -> Int {
  if self is :sound(keepsake) { keepsake.bows.all.size } else { 0 }
}

// The tab has `own` bows, and last knew the save as `was`. With none, it keeps all that it has.
pub fn to_take_up(now: Save, was: Save, own: Bows, first_hairstyle: [Lie]) -> Keepsake? {
  claim (result is none) == (now is :damaged)
  claim if now is :sound(saved) and result is some(taken) {
    identical(taken.hairstyle, saved.hairstyle)
      and keeps_every_bow(saved.bows, taken.bows)
      and taken.bows.all.size
        == if own.all.size > was.bow_count() {
          max(own.all.size, saved.bows.all.size)
        } else {
          saved.bows.all.size
        }
  }

  match now {
    :erased => Keepsake { hairstyle: first_hairstyle, bows: Bows() }
    :damaged => none
    :sound(saved) => {
      // If the save was damaged, or saving failed, this tab may have bows that the other never
      // knew of.
      var taken = saved
      if own.all.size > was.bow_count() {
        while taken.bows.all.size < own.all.size { _ = taken.bows.add() }
      }

      taken
    }
  }
}
