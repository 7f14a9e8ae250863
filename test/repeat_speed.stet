// Posting a repeat mustn't get slower as the count grows, as it would if any call copied or walked
// through a notice's merged ids. This is a script because a test's clock is simulated.
import notices { Notice, Point, Shape, Stack }

// Posts ten batches as a caller would, and returns the time of the fastest, to leave out noise.
fn time_repeats(edit stack: Stack, edit now: MonotonicTime, notice: Notice) -> Duration {
  var fastest = 1h
  for _ in 0..10 {
    start = Clock.monotonic()
    for _ in 0..100 {
      now += 1s
      stack.post(now, notice)
      _ = stack.take_endings()
      _ = stack.placements()
      _ = stack.next_expiry()
    }

    fastest = min(fastest, Clock.monotonic() - start)
  }

  fastest
}

fn check_repeats(notice: Notice, shape: Shape, pointer: Point?) {
  var stack = Stack.new(shape), now = Clock.monotonic()
  stack.move_pointer(now, pointer)
  at_first = time_repeats(edit stack, edit now, notice)
  merged = stack.post(now, notice)
  for _ in 0..200_000 { stack.post(now, notice) }
  at_last = time_repeats(edit stack, edit now, notice)
  if at_last > at_first * 5 {
    panic("100 repeats took {at_first} at first, and {at_last} at last")
  }

  if not stack.dismiss(now, merged) { panic("an early merged id was forgotten") }
}

fn main() {
  passing = Notice { text: "Offline", height: 40 }
  for notice in [passing, Notice { ..passing, lifetime: :until_dismissed }] {
    for shape in [Shape {}, Shape { max_pinned: 2 }] {
      check_repeats(notice, shape, none)
      check_repeats(notice, shape, Point { x: 300, y: 20 })
    }
  }
}
