// Times calls, and gives each call of `place_captions` in bench/ a few seconds.

import regions { Layout, Request }
import tasks { Limits }
import ./outcome { Outcome }

// Returns what some work gives, and how long it took.
pub fn timed<T, E>(work: fn() -> T fails E) -> (T, Duration) fails E {
  started = Clock.monotonic()
  value = work()
  (value, Clock.monotonic() - started)
}

pub type Timer { pub readonly limit: Duration, pub readonly late_count: Int = 0 }

// A few seconds are five, on a machine that lays out 100,000 ranges in a quarter of a second.
// `yardstick` is how long that took here, so a slower or busier machine gets longer.
pub fn Timer.new(yardstick: Duration) -> Timer { Timer { limit: max(5s, yardstick * 20) } }

// Returns the answers, or none if they took too long. Only the processor's time is counted, since
// other scripts run alongside.
pub fn Timer.place(edit self, title: Str, map: Layout, requests: [Request], gap: Int) -> Outcome? {
  (answers, took) = timed(
    () => tasks.isolated(Limits { cpu: :total(@limit) }, () => map.place_captions(requests, gap))
  ) catch tasks.StopReport(_) {
    Console.print("{title}: STOPPED after {@limit} of processor time")
    @late_count += 1
    return none
  }

  Console.print("{title}: {took}")
  Outcome { title, answers }
}
