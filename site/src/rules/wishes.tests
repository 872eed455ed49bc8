import math { pi }
import ./samples { hanging_at, lay }

// Each part has four strands that hang down. Each of `tangled` gets a lock of two of them.
fn coat_with_locks(tangled: [Part]) -> Coat {
  var coat =
    Coat(Part.all.flat_map(part => [0.0, 10.0, 200.0, 210.0].map(x => hanging_at(x, part: part))))
  for edit moisture in coat.moisture { moisture.water = 50 }
  for i, part in tangled {
    first = Int(part) * 4 + tangled[..i].count(other => other == part) * 2
    coat.join(first, first + 1)
  }

  coat
}

// The wishes that come if none comes true.
fn first_wishes(coat: Coat, count: Int) -> List<Wish> {
  var wishes = Wishes(), seen = List<Wish>()
  for turn in 0..count {
    wishes.advance(turn * 3_900 + 300, coat)
    seen.push(wishes.standing else panic("no wish came"))
    wishes.advance(turn * 3_900 + 3_900, coat)
  }

  seen
}

test "a wish comes after five seconds, stands for 60, and the next comes five later" {
  coat = coat_with_locks([:head])
  var wishes = Wishes(), changes = List<Int>()
  for now in 1..=4_200 {
    before = copy wishes.standing
    wishes.advance(now, coat)
    if wishes.standing != before { changes.push(now) }
  }

  expect changes == [300, 3_900, 4_200]
}

test "the kinds take turns, skipping any with nothing to do" {
  var coat = coat_with_locks([:head])
  (first, second) = (Wish.style(:head, :up), Wish.style(:tummy, :left))
  expect first_wishes(coat, 4) == [:untangle(:head), first, :untangle(:head), second]
  coat.moisture[0].ice = 1
  expect first_wishes(coat, 5) == [:untangle(:head), :lose_ice, first, :untangle(:head), :lose_ice]
  coat.split(20)
  expect first_wishes(coat, 4) == [:lose_ice, first, :lose_ice, second]
}

test "he picks the part with the most locks, and of a tie the one that's further back" {
  expect first_wishes(coat_with_locks([:tummy, :head, :head]), 1) == [:untangle(:head)]
  expect first_wishes(coat_with_locks([:head, :left_arm, :tummy]), 1) == [:untangle(:tummy)]
}

test "he asks for every style in turn, but for none that half a part's strands already lie" {
  var coat = coat_with_locks([])
  asked = first_wishes(coat, 18)
  expect Set.of(asked).size == 18 and not asked.any(wish => wish is :style(_, :down))

  lay(edit coat, :head, 1, -pi / 2.0)
  expect first_wishes(coat, 1) == [:style(:head, :up)]
  lay(edit coat, :head, 2, -pi / 2.0)
  expect not first_wishes(coat, 24).has(:style(:head, :up))
}

test "a wish is granted once, and only by the right favor" {
  (wish, granting) = each(
    (Wish.untangle(:head), Set.of([Favor.comb])),
    (Wish.lose_ice, Set.of([Favor.landing])),
    (Wish.style(:head, :down), Set.of([Favor.comb, Favor.hand])),
  )
  favor = Favor.all[each(0..Favor.all.size)]
  var wishes = Wishes { standing: wish }
  expect wishes.receive(favor, 10, coat_with_locks([])) == granting.has(favor)
  expect not wishes.receive(favor, 10, coat_with_locks([])) and wishes.standing is none
}

test "how near done a wish is counts from the most that there has been to do" {
  var wishes = Wishes()
  for (now, locks, percent) in [(300, 1, 0), (301, 2, 0), (302, 1, 50), (303, 2, 0)] {
    wishes.advance(now, coat_with_locks(List.filled(locks, Part.head)))
    expect wishes.percent() == percent
  }
}
