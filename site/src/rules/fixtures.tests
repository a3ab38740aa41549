// Helpers that the tests of the rules share.
import time
import ./units { Day }

pub fn day(text: Str) -> Day {
  Day.of(time.Date.parse(text) else panic("not a date")) else panic("not a Day")
}
