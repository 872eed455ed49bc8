// What he feels and says for a moment after something has happened. `now` is the world's tick.
import ./bows { Refusal, Ribbon }
import ./expression { Mood }

const reaction_ticks = 55
const relief_ticks = 150
const remark_ticks = 150

// What he says in answer to the child, whatever else is going on.
pub type Remark = refusal(Refusal) | thanks(gift: Ribbon?) | all_better

// Something that wears off at the tick `ends`.
data Passing<T> { what: T? = none, ends: Int = 0 }

fn Passing.at<T: Copy>(self, now: Int) -> T? {
  if now < @ends { @what } else { none }
}

pub type Feelings {
  // How the last thing that was done to him made him feel.
  reaction: Passing<Mood> = Passing {},
  // This is kept apart from that, since the comb that spared him a shake is often still at work.
  relief: Passing<Mood> = Passing {},
  remark: Passing<Remark> = Passing {},
}

pub fn Feelings.new() -> Feelings { Feelings {} }

pub fn Feelings.reaction_at(self, now: Int) -> Mood? { @reaction.at(now) }

pub fn Feelings.relief_at(self, now: Int) -> Mood? { @relief.at(now) }

pub fn Feelings.remark_at(self, now: Int) -> Remark? { @remark.at(now) }

pub fn Feelings.react(edit self, mood: Mood, now: Int) {
  @reaction = Passing { what: mood, ends: now + reaction_ticks }
}

pub fn Feelings.relieve(edit self, now: Int) {
  @relief = Passing { what: :relieved, ends: now + relief_ticks }
}

pub fn Feelings.say(edit self, remark: Remark, now: Int) {
  @remark = Passing { what: remark, ends: now + remark_ticks }
}

// Cuts short any remark but his thanks.
pub fn Feelings.hush(edit self) {
  if @remark.what is some(:refusal(_) | :all_better) { @remark = Passing {} }
}

// Ends the tick `now`. His relief doesn't wear off during a remark, since one stroke can both grant
// a wish and spare him a shake.
pub fn Feelings.advance(edit self, now: Int) {
  if @remark_at(now) is not none and now <= @relief.ends { @relief.ends += 1 }
}
