// What he says. It tells a child what's happening, and what to try next.
import ./rules/feelings { Remark }
import ./rules/tally { Tally }
import ./rules/wish { Wish }
import ./rules/world { World }

// He keeps to one hint for this long, so that there's time to read it.
const hint_seconds = 7.0

pub fn speech(world: World, tally: Tally) -> Text {
  if world.remark() is some(remark) { return words_for(remark) }
  shake = world.monster.shake
  if shake.stage is :shaking(part, _) {
    return if shake.order.size == 1 { "BRRRRR! {part.label} first!" } else { "{part.label}!" }
  }

  match world.mood() {
    :straining => "Uh-oh. Too… much… snow…"
    :relieved => "Phew! That was close."
    :tickled => "Hee hee! That tickles!"
    :blissful => "Ahhh. That’s the spot."
    :excited => "Boing!"
    :surprised => "Oof! Good shot!"
    :burdened => "This snow is getting heavy…"
    :happy => "We shook off the winter! Thank you, little one."
    :patient => if world.wishes.standing is some(wish) {
      request(wish)
    } else {
      hint(world.seconds(), tally)
    }
  }
}

fn words_for(remark: Remark) -> Text {
  match remark {
    :thanks(some(_)) => "Thank you! Here's a bow."
    :thanks(none) => "Thank you!"
    :all_better => "All better!"
    :refusal(:in_lock) => "Comb me there first!"
    :refusal(:frosty) => "Bounce my frost off first!"
    :refusal(:empty_box) => "Grant my wish to win a bow!"
  }
}

fn request(wish: Wish) -> Text {
  match wish {
    :untangle(part) => "Will you untangle my {part.label.lower_ascii()}?"
    :lose_ice => "Will you bounce my ice off?"
    :style(part, way) => {
      toward = if way is :left | :right { "to the " } else { "" }
      "Will you comb my {part.label.lower_ascii()} {toward}{way.name}?"
    }
  }
}

// This labels a wish's bar, so that it can still be read while he says other things.
pub fn caption(wish: Wish) -> Text {
  match wish {
    :untangle(part) => "Untangle {part.label.lower_ascii()}"
    :lose_ice => "Get the ice off"
    :style(part, way) => "Style {part.label.lower_ascii()} {way.name}"
  }
}

// He takes turns among his hints, and skips any that isn't true. The panel doesn't count frost, so
// if that's all the ice that he has, it doesn't wait for a turn.
fn hint(seconds: F64, tally: Tally) -> Text {
  if tally.has_frost and tally.icicles == 0 { return "Brr! Bounce me to get this frost off." }
  match (seconds / hint_seconds).floor().to_int_clamped() % 4 {
    0 => "Hello, little one. Go on, ruffle my fur!"
    1 if tally.locks > 0 => "My wet fur is all clumpy. Will you comb it?"
    2 if tally.icicles > 0 => "Icicles! Bounce me to crack them off."
    else => "Throw snowballs at me, and I’ll have to shake!"
  }
}

const bare = Tally { load: 0, loads: [], snowiest: none, locks: 0, icicles: 0, has_frost: false }

expect hint(8.0, Tally { ..bare, locks: 1 }).contains("comb")
  and not hint(8.0, bare).contains("comb")

expect hint(15.0, Tally { ..bare, icicles: 1 }).contains("Bounce")
  and not hint(15.0, bare).contains("Bounce")

test "he asks to have his frost bounced off just while he has some, and no icicles" {
  tally = Tally { ..bare, locks: 1, icicles: each(0, 1), has_frost: each(false, true) }
  expect hint(each(1.0, 8.0, 15.0, 22.0), tally).contains("Bounce me to get this frost off")
    == (tally.has_frost and tally.icicles == 0)
}
