// The time limit that a script may give one of these programs.

// Panics if the program was given a number of seconds, and has spent more than that.
pub fn check_time_limit(spent: Duration) {
  [limit] = Env.args() else return
  seconds = limit.to_int() else panic("that isn't a number of seconds")
  if spent > Duration.from_seconds(seconds) { panic("that's too slow") }
}
