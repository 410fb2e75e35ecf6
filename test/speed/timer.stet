// Gives each call of `place_captions` a few seconds.

import regions { Answer, Layout, Request }
import tasks { Limits }

pub type Timer { limit: Duration, pub readonly late_count: Int = 0 }

// A few seconds are five, on a machine where this ordinary map takes a quarter of one. A slower or
// busier machine gets longer.
pub fn Timer.new(map: Layout, requests: [Request], gap: Int) -> Timer {
  started = Clock.monotonic()
  if map.place_captions(requests, gap).size != requests.size { panic("a request wasn't answered") }
  Timer { limit: max(5s, (Clock.monotonic() - started) * 20) }
}

// Returns the answers, or none if they took too long. Only the processor's time is counted, since
// other scripts run alongside.
pub fn Timer.place(
  edit self,
  title: Str,
  map: Layout,
  requests: [Request],
  gap: Int,
) -> List<Answer>? {
  started = Clock.monotonic()
  answers = tasks.isolated(
    Limits { cpu: :total(@limit) },
    () => map.place_captions(requests, gap),
  ) catch tasks.StopReport(_) {
    Console.print("{title}: STOPPED after {Clock.monotonic() - started}")
    @late_count += 1
    return none
  }

  Console.print("{title}: {Clock.monotonic() - started}")
  answers
}
