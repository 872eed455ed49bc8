// The snow, water and ice that come off his coat.
import ./body { Part }
import ./coat { Coat, keeps_ice, specks_on }
import ./geometry { Vector }
import ./moisture { Form, Moisture }

pub data Shed { form: Form, amount: Size, at: Vector, velocity: Vector }

pub spec fn specks_in(pieces: [Shed]) -> Int { pieces.sum(piece => Int(piece.amount)) }

// Takes up to `wanted` off a strand, and returns none if it had nothing to give.
pub fn shed(edit coat: Coat, strand: Int, form: Form, wanted: Size) -> Shed? {
  amount = coat.moisture[strand].remove(form, wanted)
  if amount == 0 { return none }

  // Snow lies near the skin, and water and ice hang at the tip.
  curve = coat.strands[strand].curve()
  at = if form == :snow { curve.inner } else { curve.tip }
  Shed { form, amount, at, velocity: coat.strands[strand].tip_velocity() }
}

// A landing snaps this much off every icicle, and off any frost.
pub fn crack_ice(edit coat: Coat, force: Size) -> List<Shed> {
  claim specks_on(coat) + specks_in(result) == specks_on(old coat)
  claim coat.moisture.size == old coat.moisture.size and every i, was in old coat.moisture {
    if i < coat.strands.size {
      coat.moisture[i] == Moisture { ..was, ice: max(was.ice - force, 0) }
    }
  }

  var shards = List<Shed>()
  for strand in 0..coat.strands.size {
    if shed(edit coat, strand, :ice, force) is some(shard) { shards.push(shard) }
  }

  shards
}

// A shaken strand lets go of a clod once in this many ticks.
const fling_period = 12

// One tick of shaking a part. The clods are sized so that the last tick leaves no snow or water.
pub fn fling(edit coat: Coat, part: Part, ticks_left: Size) -> List<Shed> {
  claim specks_on(coat) + specks_in(result) == specks_on(old coat)
  claim keeps_ice(old coat, coat)
  claim every i in 0..min(coat.strands.size, coat.moisture.size) {
    if coat.strands[i].root.part != part {
      coat.moisture[i] == (old coat.moisture)[i]
    } else if ticks_left == 0 {
      coat.moisture[i].snow == 0 and coat.moisture[i].water == 0
    }
  }

  var flung = List<Shed>()
  flings_left = ticks_left / fling_period + 1
  for strand in 0..coat.strands.size {
    is_due = ticks_left == 0 or (strand + ticks_left) % fling_period == 0
    if coat.strands[strand].root.part != part or not is_due { continue }
    (snow, water) = (coat.moisture[strand].snow, coat.moisture[strand].water)
    if shed(edit coat, strand, :snow, snow / flings_left) is some(clod) { flung.push(clod) }
    if shed(edit coat, strand, :water, water / flings_left) is some(drop) { flung.push(drop) }
  }

  flung
}
