// What the birds that are in the same berths have in common, as they look for ways out. In a huddle
// there may be thousands of them, and a chart costs far more than a search.

import ./berths { Berths }
import ./chart { Chart }
import ./wides { Vec, Vecs, Which }

// The chart has the other berths that overlap the holding ones. `ringed` has some spots from which
// a search has found no way out.
pub type Hold { pub readonly chart: Chart, ringed: List<Vec> = [] }

// Has the holds that some birds have met in one frame, by the indexes of the dancers who hold them.
pub type Holds = Map<List<Size>, Hold>

pub fn hold_at(edit holds: Holds, spot: Vec, berths: Berths) -> edit Hold {
  var holders = List<Size>()
  for i, dancer in berths.dancers {
    if berths.holds(dancer, spot) { holders.push(i) }
  }

  holds.get_or_insert_by(holders, () => Hold(spot, berths))
}

fn Hold.new(spot: Vec, berths: Berths) -> Hold {
  holders = berths.dancers.filter(dancer => berths.holds(dancer, spot))
  others = berths.only(dancer => {
    not berths.holds(dancer, spot)
      and holders.any(holder => (dancer - holder).length() < 2.0 * berths.exit_radius())
  })

  Hold { chart: Chart(others) }
}

// A bird that could fly straight to a ringed spot is ringed too.
pub simd fn Hold.is_known_ringed(self, spot: Vec) -> Bool {
  berths = @chart.berths
  @ringed.any(other => {
    var blocked: Which = 0
    for dancer in berths.dancers {
      blocked |= berths.blocks(dancer, Vecs.all(spot), Vecs.all(other - spot))
    }

    blocked == 0
  })
}

// A search may fail from within rounding of a rim, so that says nothing about other spots.
pub fn Hold.note_ringed(edit self, spot: Vec) {
  least = @chart.berths.open_radius()
  if @chart.berths.dancers.all(dancer => (spot - dancer).length() >= least) { @ringed.push(spot) }
}
