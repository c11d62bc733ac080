// Decides which birds are in which cue.

import sorted
import vectors { Vec2 }
import ./cues { Cue }
import ./flight { Bird }
import ./stage { Point, Settings }

// A team is the birds of one cue, or the free birds, whose cue is none. No team is empty.
pub type Cast {
  pub readonly cue_of: List<Int?>,  // The number of each bird's cue.
  pub readonly teams: Map<Int?, List<u32>>,
  counts: Map<Int, Size>,
}

// Every bird starts out free.
pub fn Cast.new(flock_size: Size) -> Cast {
  require flock_size <= u32.max_value()

  Cast.of(List.filled(flock_size, none), Map())
}

fn Cast.of(take cue_of: List<Int?>, take counts: Map<Int, Size>) -> Cast {
  teams = List.filled_by(cue_of.size, i => u32(i)).group_by(bird => cue_of[bird])
  Cast { cue_of, teams, counts }
}

// Returns the birds' indexes, in order.
pub fn Cast.team(self, cue: Int?) -> [u32] {
  if @teams.get(cue) is some(team) { team } else { [] }
}

// Whether these are the cues that it was made for, apart from their shapes.
pub fn Cast.suits(self, cues: [Cue]) -> Bool { @counts == counts_of(cues) }

fn counts_of(cues: [Cue]) -> Map<Int, Size> { Map.of(cues, cue => (cue.number, cue.count)) }

// Returns the cast for a step with these cues, which have passed `check_cues`.
pub fn Cast.next(self, cues: [Cue], birds: [Bird], settings: Settings) -> Cast {
  var cue_of = copy @cue_of
  counts = counts_of(cues)
  wanted = let_go(edit cue_of, counts)
  for cue in cues.sorted_by(cue => cue.number) {
    if wanted[cue.number] > 0 {
      middle = middle_of(cue.places(settings))
      take_nearest(edit cue_of, cue.number, wanted[cue.number], middle, birds)
    }
  }

  Cast.of(cue_of, counts)
}

// Each cue keeps its lowest indexes, up to its count. Returns how many more birds each one wants.
fn let_go(edit cue_of: [Int?], counts: Map<Int, Size>) -> Map<Int, Size> {
  var wanted = copy counts
  for bird in 0..cue_of.size {
    number = cue_of[bird] else continue
    if wanted.get(number) is some(left) and left > 0 {
      wanted[number] = left - 1
    } else {
      cue_of[bird] = none
    }
  }

  wanted
}

// Gives a cue that many of the free birds. A tie goes to the lower index.
fn take_nearest(edit cue_of: [Int?], number: Int, count: Size, middle: Vec2<F64>, birds: [Bird]) {
  require count > 0

  var free = List<(F64, Size)>()
  for i, cue in cue_of {
    if cue is none {
      free.push(((birds[i].position.to_f64() - middle).length_squared(), i))
    }
  }

  sorted.select_nth(edit free, count - 1, (a, b) => a < b)
  for (_, bird) in free[..count] { cue_of[bird] = number }
}

// Returns the middle of the box around the places. It's an F64, so rounding doesn't break a tie.
fn middle_of(places: [Point]) -> Vec2<F64> {
  require not places.is_empty()

  var low = places[0], high = places[0]
  for place in places { (low, high) = (low.min(place), high.max(place)) }
  (low.to_f64() + high.to_f64()) * 0.5
}
