// What the scripts that are written in Stet check with. A script fails by panicking.

import palletprint { Library }
import ../../bench/usage { processor_time }

pub fn check(holds: Bool, what: Str) {
  if not holds { panic("it isn't true that {what}") }
}

// Returns the work's result, and checks that it took less than the limit. That's in processor time,
// since scripts run side by side. The package never waits, so it can't be slow in any other way.
pub fn timed<T, E>(what: Str, limit: Duration, work: fn() -> T fails E) -> T fails E {
  start = processor_time()
  answer = work()
  time = processor_time() - start
  check(time < limit, "{what} takes less than {limit}: it took {time}")
  answer
}

pub fn timed_groups(
  name: Str,
  library: Library,
  tolerance: Int,
  limit: Duration,
) -> List<List<Size>> {
  timed("grouping {name} at tolerance {tolerance}", limit, () => library.group(tolerance))
}
