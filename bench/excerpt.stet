// Flies a few frames of one act, for test/speed.sh to count their instructions.
//
//     excerpt ACT BIRDS DANCERS

import starlings { Flock }
import ./acts { Act }

fn main() {
  [name, birds, cast] = Env.args() else panic("it takes an act and two counts")
  act = Act.from_name("{name}") else panic("that isn't an act")
  var flock = Flock(count_in("{birds}"), acts.settings)
  Console.print("{act.perform(edit flock, count_in("{cast}"), 6)}")
}

fn count_in(text: Str) -> Size {
  Size.of(text.to_int() else -1) else panic("that isn't a count")
}
