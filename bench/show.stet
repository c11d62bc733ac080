// Times a show of 10,000 birds, once with six dancers and once with a company of 24.
//
//     stet build bench/show.stet -o tmp/show && tmp/show [BIRDS [DANCERS...]]

import starlings { Flock }
import ./acts { Act }

fn main() {
  numbers = Env.args().map(arg => Size.of(arg.to_int() else -1) else panic("that isn't a count"))
  casts: List<Size> = if numbers.size > 1 { copy numbers[1..] } else { [6, 24] }
  for cast in casts { perform(numbers.first() else 10_000, cast) }
}

fn perform(bird_count: Size, cast: Size) {
  var flock = Flock(bird_count, acts.settings)
  for act in Act.all {
    start = Clock.monotonic()
    total = act.perform(edit flock, cast, act.frames)
    spent = Clock.monotonic() - start
    Console.print("{cast} dancers, {act.title}: {spent.ms()} ms, sum {total.to_fixed(0)}")
  }
}
