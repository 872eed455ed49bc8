// When his wishes come and go, and which comes next.
import ./body { Part }
import ./coat { Coat }
import ./wish { Favor, Way, Wish, can_grant, has_come_true, locks_on, strands_lying, strands_on }

const pause_ticks = 300
const patience_ticks = 3_600

type Kind = untangle | lose_ice | style

// Every part and way, starting with his head up. Each differs from the last in both.
const styles: List<(Part, Way)> = List.filled_by(24, turn => {
  parts: List<Part> = [:head, :tummy, :right_arm, :left_leg, :left_arm, :right_leg]
  (parts[turn % 6], Way.all[(turn + turn / 6) % 4])
})

pub type Wishes {
  pub readonly standing: Wish? = none,
  // The tick when that came, or else when the last one ended.
  pub readonly since: Int = 0,
  // Where in `Kind.all` and `styles` he looks first for the next. Both wrap round.
  kind_turn: Size = 0,
  style_turn: Size = 0,
  // What's left to do, and the most that has been since the wish came.
  left_to_do: Size = 0,
  most_to_do: Size = 0,
}

// The rule for one tick, at the end of which he has `coat`. A wish stands until it's true or a
// minute old. A new one comes no sooner than five seconds after the last, and is never already
// true.
pub spec fn come_and_go(before: Wishes, after: Wishes, now: Int, coat: Coat) -> Bool {
  match (before.standing, after.standing) {
    (some(was), some(wish)) => wish == was
      and after.since == before.since
      and now - after.since < 60 * 60
      and not has_come_true(wish, coat)
    (some(was), none) =>
      after.since == now and (now - before.since >= 60 * 60 or has_come_true(was, coat))
    (none, some(wish)) =>
      after.since == now and now - before.since >= 5 * 60 and may_ask_for(wish, coat)
    (none, none) => after.since == before.since
  }
}

spec fn may_ask_for(wish: Wish, coat: Coat) -> Bool {
  not has_come_true(wish, coat) and match wish {
    :untangle(part) => every other: Part { locks_on(coat, other) <= locks_on(coat, part) }
    :lose_ice => true
    :style(part, way) => strands_lying(coat, part, way) * 2 < strands_on(coat, part)
  }
}

pub fn Wishes.new() -> Wishes { Wishes {} }

// How near done the standing wish is.
pub fn Wishes.percent(self) -> Int { (@most_to_do - @left_to_do) * 100 / max(@most_to_do, 1) }

// Moves on to the tick `now`. This grants nothing.
pub fn Wishes.advance(edit self, now: Int, coat: Coat) {
  claim come_and_go(old self, self, now, coat)

  if @standing is some(wish) {
    @measure(wish, coat)
    if @left_to_do == 0 or now - @since >= patience_ticks { (@standing, @since) = (none, now) }
  } else if now - @since >= pause_ticks and @choose(coat) is some(wish) {
    (@standing, @since, @most_to_do) = (some(wish), now, 0)
    @measure(wish, coat)
  }
}

// Ends any wish quietly, and waits the whole pause for the next.
pub fn Wishes.start_over(edit self, now: Int) { (@standing, @since) = (none, now) }

// Returns whether a favor that has left him with this coat grants his wish, which then ends.
pub fn Wishes.receive(edit self, favor: Favor, now: Int, coat: Coat) -> Bool {
  spec is_true = old @standing is some(wished) and has_come_true(wished, coat)
  claim result == (is_true and old @standing is some(wished) and can_grant(favor, wished))
  claim if is_true {
    @standing is none and @since == now
  } else {
    @standing == old @standing and @since == old @since
  }

  wish = @standing else return false
  @measure(wish, coat)
  if @left_to_do > 0 { return false }
  (@standing, @since) = (none, now)
  can_grant(favor, wish)
}

fn Wishes.measure(edit self, wish: Wish, coat: Coat) {
  @left_to_do = wish.left_to_do(coat)
  @most_to_do = max(@most_to_do, @left_to_do)
}

fn Wishes.choose(edit self, coat: Coat) -> Wish? {
  claim if result is some(wish) { may_ask_for(wish, coat) }

  for _ in Kind.all {
    kind = Kind.all[@kind_turn % Kind.all.size]
    @kind_turn += 1
    offer: Wish? = match kind {
      :untangle => :untangle(most_tangled(coat))
      :lose_ice => :lose_ice
      :style => @choose_style(coat)
    }

    if offer is some(wish) and wish.left_to_do(coat) > 0 { return wish }
  }

  none
}

// A tie goes to the part that's further back.
fn most_tangled(coat: Coat) -> Part {
  Part.all.max_by(part => locks_on(coat, part)) else panic("he has no parts")
}

fn Wishes.choose_style(edit self, coat: Coat) -> Wish? {
  for _ in styles {
    (part, way) = styles[@style_turn % styles.size]
    @style_turn += 1
    if strands_lying(coat, part, way) * 2 < strands_on(coat, part) { return :style(part, way) }
  }

  none
}
