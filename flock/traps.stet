// What the birds that are caught in the same berths have in common, as they look for ways out. In a
// huddle there may be thousands of them, and a chart costs far more than a search.

import ./berths { Berths }
import ./chart { Chart }
import ./wides { Vec, Vecs, Which }

// A trap is all of the berths that some spot is in. Its chart has the other berths that overlap
// those, and `ringed` has some spots from which a search has found no way out.
pub type Trap { pub readonly chart: Chart, ringed: List<Vec> = [] }

// Has the traps that some birds have met in one frame, by the indexes of their dancers.
pub type Traps = Map<List<Size>, Trap>

pub fn trap_at(edit traps: Traps, spot: Vec, berths: Berths) -> edit Trap {
  var captors = List<Size>()
  for i, dancer in berths.dancers {
    if berths.is_in_berth(spot, dancer) { captors.push(i) }
  }

  traps.get_or_insert_by(captors, () => Trap(spot, berths))
}

fn Trap.new(spot: Vec, berths: Berths) -> Trap {
  captors = berths.dancers.filter(dancer => berths.is_in_berth(spot, dancer))
  others = berths.only(dancer => {
    not berths.is_in_berth(spot, dancer)
      and captors.any(captor => (dancer - captor).length() < 2.0 * berths.exit_radius())
  })

  Trap { chart: Chart(others) }
}

// A bird that could fly straight to a ringed spot is ringed too.
pub simd fn Trap.is_known_ringed(self, spot: Vec) -> Bool {
  berths = @chart.berths
  @ringed.any(other => {
    var blocked: Which = 0
    for dancer in berths.dancers {
      blocked |= berths.blocks(dancer, Vecs.all(spot), Vecs.all(other - spot))
    }

    blocked == 0
  })
}

// A search may fail from within rounding of a rim, so that says nothing about other spots.
pub fn Trap.note_ringed(edit self, spot: Vec) {
  least = @chart.berths.open_radius()
  if @chart.berths.dancers.all(dancer => (spot - dancer).length() >= least) { @ringed.push(spot) }
}
