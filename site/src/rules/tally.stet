// Sums up what defects did to a pixel's packet, in few enough lines to read.
import ./defects { Effect, Toll, net_gain }
import ./grid { Cell }

const most_lines = 3

// One line's worth of defects that had the same effect: how many, the first and last that the
// packet met, and their total.
pub data Tally { effect: Effect, defects: Int, first: Cell, last: Cell, units: Int }

pub fn tallies(tolls: [Toll]) -> List<Tally> {
  claim result.size <= 3

  // A few tolls get a line each, in order.
  claim if tolls.size <= 3 {
    result.size == tolls.size and every k, tally in result { tally.is_true_of([tolls[k]]) }
  }

  // More than that share one line for each effect that they had, in the order of the effects.
  claim if tolls.size > 3 {
    every tally in result {
      tally.is_true_of(tolls.filter(toll => toll.effect == tally.effect))
    }
  }

  claim every toll in tolls {
    any tally in result { tally.effect == toll.effect }
  }

  claim if tolls.size > 3 {
    every k in 1..result.size { Int(result[k - 1].effect) < Int(result[k].effect) }
  }

  // Either way, no unit is left out or counted twice.
  claim result.sum(tally => tally.effect.gain(tally.units)) == net_gain(tolls)

  if tolls.size <= most_lines { return tolls.map(toll => tally_of([toll])) }
  var found = List<Tally>()
  for done, effect in Effect.all {
    invariant every toll in tolls {
      Int(toll.effect) >= done or any tally in found { tally.effect == toll.effect }
    }

    invariant every k, tally in found {
      Int(tally.effect) < done and (k == 0 or Int(found[k - 1].effect) < Int(tally.effect))
    }

    invariant found.sum(tally => tally.effect.gain(tally.units))
      == tolls.sum(toll => if Int(toll.effect) < done { toll.effect.gain(toll.units) } else { 0 })

    alike = tolls.filter(toll => toll.effect == effect)
    if not alike.is_empty() { found.push(tally_of(alike)) }
  }

  found
}

spec fn Tally.is_true_of(self, tolls: [Toll]) -> Bool {
  @defects == tolls.size
    and @first == tolls.first()?.cell
    and @last == tolls.last()?.cell
    and @units == tolls.sum(toll => toll.units)
    and every toll in tolls { toll.effect == @effect }
}

fn tally_of(tolls: [Toll]) -> Tally {
  proved require not tolls.is_empty()

  Tally {
    effect: tolls[0].effect,
    defects: tolls.size,
    first: tolls[0].cell,
    last: tolls[tolls.size - 1].cell,
    units: tolls.sum(toll => toll.units),
  }
}
