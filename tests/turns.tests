// A notice gives way to its equals once it has had its turn in front. Repeats and updates neither
// lengthen nor shorten that, whatever they hold.
import notices { Delay, Notice, Stack }
import ./helpers { at, endings, four_seconds }

test "a notice that keeps repeating gives way once it has had its turn" {
  var stack = Stack.new()
  chatty = stack.post(at(0s), four_seconds("Saved"))
  failed = stack.post(at(0s), four_seconds("Failed"))
  for second in 1..=8 {
    stack.post(at(second * 1s), four_seconds("Saved"))
    expect stack.placements()[0].id == if 4 <= second < 8 { failed } else { chatty }
  }

  expect endings(edit stack).has((failed, :expired)) and stack.placements()[0].count == 9
}

test "a notice that has given way gets a whole turn when it's in front again" {
  var stack = Stack.new()
  a = stack.post(at(0s), four_seconds("a"))
  b = stack.post(at(0s), four_seconds("b"))
  for second in 1..=20 {
    stack.post(at(second * 1s), four_seconds("a"))
    stack.post(at(second * 1s), four_seconds("b"))
    expect stack.placements()[0].id == if second / 4 % 2 == 0 { a } else { b }
  }
}

test "a repeat whose text keeps growing still gives way" {
  var stack = Stack.new()
  var saved = Notice { text: "Saved", height: 40, merging: :by_key("saved") }
  stack.post(at(0s), saved)
  failed = stack.post(at(0s), four_seconds("Failed"))
  for second in 1..=60 {
    saved.text += " holiday-photo-{second}.jpg"
    stack.post(at(second * 1s), saved)
  }

  expect endings(edit stack).has((failed, :expired))
}

fn sending(left: Delay) -> Notice {
  Notice { text: "Sending in {left}", height: 40, buttons: ["Undo"], lifetime: :exactly(left) }
}

test "a notice that's updated to need less time isn't covered partway through" {
  var stack = Stack.new()
  id = stack.post(at(0s), sending(10s))
  stack.post(at(0s), four_seconds("Saved"))
  for second in 1..10 {
    expect stack.update(at(second * 1s), id, sending(10s - second * 1s))
    expect stack.placements()[0].id == id
  }

  stack.advance(at(10s))
  expect endings(edit stack) == [(id, :expired)]
}

data Renewal { wait: u8, length: u8, is_repeat: Bool }

// When it comes, which is always before the notice would expire.
fn Renewal.time(self, now: Duration, left: Delay) -> Duration { now + left * @wait / 256 }

fn status_of_length(length: u8) -> Notice {
  Notice { text: "x".repeat(length), height: 40, merging: :by_key("status") }
}

test "a notice gives way at its first renewal after it would have expired if left alone" (
  first_length: u8,
  renewals: List<Renewal>,
) {
  var stack = Stack.new(), now = 0s
  id = stack.post(at(0s), status_of_length(first_length))
  rival = stack.post(at(0s), four_seconds("Failed"))
  turn_end = stack.next_expiry() else panic("it's being read")
  for renewal in renewals {
    front = stack.placements()[0]
    now = renewal.time(now, front.time_left else panic("it expires"))

    // An update that brings nothing new isn't a renewal.
    if renewal.is_repeat or front.notice == status_of_length(renewal.length) {
      stack.post(at(now), status_of_length(renewal.length))
    } else {
      expect stack.update(at(now), id, status_of_length(renewal.length))
    }

    has_had_turn = at(now) >= turn_end
    expect stack.placements()[0].id == if has_had_turn { rival } else { id }
    if has_had_turn { return }
  }
}
