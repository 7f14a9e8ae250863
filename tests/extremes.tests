// The largest measurements, the longest lines and the end of the clock.
import notices { Notice, Pace, Point, Shape, Stack }
import ./helpers { aim, at, endings, four_seconds }

test "any measurements, pace and times are accepted" (
  shape: Shape,
  pace: Pace,
  events: List<(MonotonicTime, Notice, Point?)>,
) {
  var stack = Stack.new(shape, pace)
  ids = events.map(((now, notice, pointer)) => {
    stack.move_pointer(now, pointer)
    id = stack.post(now, notice)
    expect not stack.placements().is_empty()
    id
  })

  for id in ids { stack.dismiss(MonotonicTime.distant_future(), id) }
  expect endings(edit stack).map(((id, _)) => Int(id)).sorted() == ids.map(id => Int(id))
}

test "the largest measurements don't overflow" {
  most = 0x7fff_ffff
  var stack = Stack.new(Shape {
    max_height: most,
    max_shown: Int.max_value(),
    gap: each(0, most),
    peek: most,
    max_pinned: each(0, 1, Int.max_value()),
  })

  for text in ["a", "b", "c"] { stack.post(at(0s), Notice { text, height: most / 2 }) }
  for text in ["e", "f"] {
    stack.post(at(0s), Notice { text, height: most / 2, progress: 0 })
  }

  stack.move_pointer(at(0s), aim(0))
  stack.post(at(0s), Notice { text: "d", height: most, importance: :urgent })
  expect stack.placements().all(placed => placed.offset + placed.height <= most)
}

test "a flood of notices drains in order, and each gets all of its time" {
  var stack = Stack.new()
  ids = List.filled_by(2000, i => stack.post(at(0s), four_seconds("Couldn't upload photo {i}")))
  expect stack.waiting_count() == 1997
  for i, id in ids {
    expect stack.next_expiry() == at(4s * (i + 1))
    stack.advance(at(4s * (i + 1)))
    expect endings(edit stack) == [(id, :expired)]
  }
}

test "a countdown that outlasts the clock is never due, and isn't cut short" {
  var stack = Stack.new()
  last_instant = MonotonicTime.distant_future()
  stack.post(last_instant - 1s, four_seconds("Saved"))
  expect stack.next_expiry() is none
  stack.advance(last_instant)
  expect endings(edit stack).is_empty() and stack.placements()[0].time_left == 3s
}

test "a countdown that ends at the clock's last instant is due then" {
  var stack = Stack.new()
  last_instant = MonotonicTime.distant_future()
  id = stack.post(last_instant - 4s, four_seconds("Saved"))
  expect stack.next_expiry() == last_instant
  stack.advance(last_instant)
  expect endings(edit stack) == [(id, :expired)]
}

test "an empty fan's time isn't cut short by the end of the clock" {
  var stack = Stack.new()
  last_instant = MonotonicTime.distant_future()
  stack.move_pointer(at(0s), aim(10))
  id = stack.post(at(0s), four_seconds("Saved"))
  stack.dismiss(last_instant - 499ms, id)
  stack.advance(last_instant)
  expect stack.is_fanned_out()
}

test "a caller who follows next_expiry isn't woken over and over by a notice that lasts for ever" {
  var stack = Stack.new(), wakings = 0
  for_ever = Duration.from_ms(Int.max_value())
  stack.post(at(0s), Notice { ..four_seconds("Offline"), lifetime: :exactly(for_ever) })
  while stack.next_expiry() is some(due) and wakings < 100 {
    stack.advance(due)
    wakings += 1
  }

  expect wakings == 0 and stack.placements().size == 1
}
