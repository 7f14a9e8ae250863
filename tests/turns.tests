// Repeats and updates neither lengthen nor shorten a notice's turn in front, whatever they hold.
import notices { Delay, Notice, Stack }
import ./helpers { at, four_seconds }

data Renewal { wait: u8, length: u8, is_repeat: Bool }

// When it comes, which is always before the notice would expire.
fn Renewal.time(self, now: Duration, left: Delay) -> Duration { now + left * @wait / 256 }

fn status_of_length(length: u8) -> Notice {
  Notice { text: "x".repeat(length), height: 40, merging: :by_key("status") }
}

test "a notice gives way at its first renewal after it would have expired if left alone" (
  first_length: u8,
  renewals: List<Renewal>,
) {
  var stack = Stack.new(), now = 0s
  id = stack.post(at(0s), status_of_length(first_length))
  rival = stack.post(at(0s), four_seconds("Failed"))
  turn_end = stack.next_expiry() else panic("it's being read")
  for renewal in renewals {
    front = stack.placements()[0]
    now = renewal.time(now, front.time_left else panic("it expires"))

    // An update that brings nothing new isn't a renewal.
    if renewal.is_repeat or front.notice == status_of_length(renewal.length) {
      stack.post(at(now), status_of_length(renewal.length))
    } else {
      expect stack.update(at(now), id, status_of_length(renewal.length))
    }

    has_had_turn = at(now) >= turn_end
    expect stack.placements()[0].id == if has_had_turn { rival } else { id }
    if has_had_turn { return }
  }
}
