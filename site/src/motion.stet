// Moves things smoothly, for those who want that.

pub fn is_wanted() -> Bool { not Window.matches_media("(prefers-reduced-motion: reduce)") }

// Counts time in frames. A hidden tab gets none, so it carries on from where it was.
pub type Stopwatch { last_frame: F64, elapsed: F64 = 0.0 }

pub fn start() -> Stopwatch { Stopwatch { last_frame: await Window.next_frame() } }

// Waits for a frame, and returns how much of `seconds` has gone, from 0 to 1.
pub fn Stopwatch.next_share_of(edit self, seconds: F64) -> F64 {
  now = await Window.next_frame()
  @elapsed += min(now - @last_frame, 250.0) / 1000.0
  @last_frame = now
  min(@elapsed / seconds, 1.0)
}

// That share of a list, from its start.
pub fn first_part<T>(items: [T], share: F64) -> [T] {
  items[..(F64(items.size) * share).ceil().to_int_clamped(0, items.size)]
}
