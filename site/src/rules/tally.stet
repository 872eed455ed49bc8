// The figures that the page shows about his coat.
import ./body { Part }
import ./coat { Coat }
import ./icicles { count_icicles, icicles_on }
import ./shake { snowiest, too_heavy }

// Snow is given as a percentage of the load that sets off a shake.
pub data Tally {
  load: Int,
  loads: List<(Part, Int)>,
  snowiest: Part?,
  locks: Int,
  icicles: Int,
  has_frost: Bool,
}

const top_down: List<Part> = [:head, :left_arm, :right_arm, :tummy, :left_leg, :right_leg]

pub fn Tally.new(coat: Coat) -> Tally {
  claim result.icicles == icicles_on(coat)

  // A part is named just when some part shows snow, and it's the one that has the most.
  claim (result.snowiest is none) == every row in result.loads { row.1 == 0 }
  claim if result.snowiest is some(named) {
    every part: Part { coat.snow_on(part) <= coat.snow_on(named) }
  }

  locks = coat.locks.by_leader()
  Tally {
    load: percent(coat.snow()),
    loads: top_down.map(part => (part, percent(coat.snow_on(part)))),
    snowiest: if snowiest(coat) is some(part) and percent(coat.snow_on(part)) > 0 {
      part
    } else {
      none
    },
    locks: locks.count(lock => lock.size > 1),
    icicles: count_icicles(coat),
    has_frost: locks.any(lock => coat.has_frost(lock)),
  }
}

fn percent(snow: Int) -> Int {
  // The gauge is full just when the load is too heavy.
  claim (result == 100) == (snow >= too_heavy)

  min(snow, too_heavy) * 100 / too_heavy
}
