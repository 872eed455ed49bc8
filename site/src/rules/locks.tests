type Number = Int where 0 <= it < 6
type Change = merge(Number, Number) | split(Number)

fn listed(locks: Locks) -> List<List<Size>> {
  locks.by_leader().filter(lock => not lock.is_empty()).sorted()
}

test "two locks merge, and a split leaves the others alone" {
  var locks = Locks(6)
  locks.merge(0, 1)
  locks.merge(4, 3)
  locks.merge(5, 2)
  locks.merge(1, 3)
  expect listed(locks) == [[0, 1, 3, 4], [2, 5]]
  expect locks.mates_of(3) == [0, 1, 3, 4]
  locks.split(3)
  expect listed(locks) == [[0], [1], [2, 5], [3], [4]]
}

test "every strand is always in exactly one lock" (changes: List<Change>) {
  var locks = Locks(6)
  for change in changes {
    match change {
      :merge(a, b) => locks.merge(a, b)
      :split(strand) => locks.split(strand)
    }

    expect listed(locks).flat_map(lock => lock).sorted() == [0, 1, 2, 3, 4, 5]
  }
}
