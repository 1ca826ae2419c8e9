// Sums up what defects did to a pixel's packet, in few enough lines to read.
import ./grid { Cell }
import ./readout { Leak }

const most_lines = 3

// One line's worth of defects: how many, the first and last that the packet met, and their total.
pub data Tally { defects: Int, first: Cell, last: Cell, units: Int }

pub fn tallies(leaks: [Leak]) -> List<Tally> {
  claim result.size <= most_lines

  // A few leaks get a line each, in order, and more share one.
  claim result.size == (if leaks.size <= most_lines { leaks.size } else { 1 })
  claim every k, tally in result {
    tally.is_true_of(if leaks.size <= most_lines { [leaks[k]] } else { leaks })
  }

  if leaks.size <= most_lines { return leaks.map(leak => tally_of([leak])) }
  [tally_of(leaks)]
}

spec fn Tally.is_true_of(self, leaks: [Leak]) -> Bool {
  @defects == leaks.size
    and @first == leaks.first()?.crack
    and @last == leaks.last()?.crack
    and @units == leaks.sum(leak => leak.units)
}

fn tally_of(leaks: [Leak]) -> Tally {
  proved require not leaks.is_empty()

  Tally {
    defects: leaks.size,
    first: leaks[0].crack,
    last: leaks[leaks.size - 1].crack,
    units: leaks.sum(leak => leak.units),
  }
}
