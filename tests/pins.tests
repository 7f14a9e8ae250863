// Lasting notices stay in view, and the news passes beside them.
import notices { Id, Notice, Shape, Stack }
import ./helpers { aim, at, endings, hovered, layout, news, undoable, upload }

const two_pins = Shape { max_pinned: 2 }

const offline = Notice {
  text: "Offline",
  height: 40,
  importance: :urgent,
  lifetime: :until_dismissed,
}

// Posts two uploads and then four pieces of news, and returns the first upload's id.
fn post_six(edit stack: Stack) -> Id {
  up_a = stack.post(at(0s), upload("Up a"))
  stack.post(at(0s), upload("Up b"))
  for text in ["A", "B", "C", "D"] { stack.post(at(0s), news(text)) }
  up_a
}

test "news counts down beside a more important pin" {
  var stack = Stack.new(two_pins)
  pin = stack.post(at(0s), offline)
  deleted = stack.post(at(1s), undoable("Deleted a"))
  stack.post(at(1s), news("Saved b"))
  expect layout(stack) == "Offline 0..40, Deleted a 48..88 [Undo], Saved b 56..96 covered"
  expect stack.next_expiry() == at(6780ms)
  stack.advance(at(6780ms))
  expect endings(edit stack) == [(deleted, :expired)]
  expect layout(stack) == "Offline 0..40, Saved b 48..88" and stack.next_expiry() == at(9200ms)
  stack.dismiss(at(7s), pin)
  expect layout(stack) == "Saved b 0..40" and stack.next_expiry() == at(9200ms)
}

test "pins don't count as shown, and an upload that finishes lines up behind its equals" {
  var stack = Stack.new(two_pins)
  up_a = post_six(edit stack)
  expect layout(stack)
    == "Up a 0..64 [Cancel], Up b 72..136 [Cancel], A 144..184, B 152..192 covered, C 160..200 covered"
  expect stack.waiting_count() == 1 and stack.next_expiry() == at(2060ms)
  expect stack.update(at(500ms), up_a, upload("Up a", 50))
  expect layout(stack)
    == "Up a 0..64 [Cancel], Up b 72..136 [Cancel], A 144..184, B 152..192 covered, C 160..200 covered"
  expect stack.placements()[0].notice.progress == 50
  expect stack.update(at(1s), up_a, news("Done"))
  expect layout(stack) == "Up b 0..64 [Cancel], A 72..112, B 80..120 covered, C 88..128 covered"
  expect stack.waiting_count() == 2 and stack.next_expiry() == at(2060ms)
}

test "a more important lasting notice pushes the last pin into the pile" {
  var stack = Stack.new(two_pins)
  for text in ["Up a", "Up b"] { stack.post(at(0s), upload(text)) }
  stack.post(at(0s), Notice { ..news("Copied"), importance: :low })
  expect layout(stack) == "Up a 0..64 [Cancel], Up b 72..136 [Cancel], Copied 144..184"
  expect stack.next_expiry() == at(2360ms)
  for _ in 0..2 { stack.post(at(1s), offline) }
  expect layout(stack)
    == "Offline 0..40, Up a 48..112 [Cancel], Up b 120..184 [Cancel], Copied 128..192 covered"
  shown = stack.placements()
  expect shown[0].count == 2 and shown[3].time_left == 1360ms
  expect stack.next_expiry() is none
}

test "pins never squeeze the pile out" {
  var stack = Stack.new(Shape { ..two_pins, max_height: 184 })
  for notice in [upload("Up a"), upload("Up b"), news("Saved")] { stack.post(at(0s), notice) }
  expect layout(stack) == "Up a 0..64 [Cancel], Up b 72..136 [Cancel], Saved 144..184"
  expect stack.next_expiry() == at(2300ms)
  stack.set_shape(at(0s), Shape { ..two_pins, max_height: 183 })
  expect layout(stack) == "Up a 0..64 [Cancel], Saved 72..112"
  expect stack.waiting_count() == 1 and stack.next_expiry() == at(2300ms)
  stack.set_shape(at(0s), Shape { ..two_pins, max_height: 111 })
  expect layout(stack) == "Saved 0..40"
  expect stack.waiting_count() == 2 and stack.next_expiry() == at(2300ms)
}

test "pins and pile open as one fan, in which a new pin moves nothing" {
  var stack = Stack.new(two_pins)
  up_a = post_six(edit stack)
  stack.move_pointer(at(1s), aim(66))
  expect layout(stack)
    == "Up a 0..64 [Cancel], Up b 72..136 [Cancel], A 144..184, B 192..232, C 240..280"
  expect hovered(stack) is none and stack.next_expiry() is none
  stack.move_pointer(at(1s), aim(100))
  expect stack.act(at(1s), up_a, "Cancel")
  stack.post(at(1s), offline)
  expect layout(stack)
    == "Up b 72..136 [Cancel], A 144..184, B 192..232, C 240..280, Offline 288..328"
  expect hovered(stack) == "Up b" and stack.waiting_count() == 1
  stack.move_pointer(at(9s), none)
  expect layout(stack)
    == "Offline 0..40, Up b 48..112 [Cancel], A 120..160, B 128..168 covered, C 136..176 covered"
  expect stack.next_expiry() == at(10060ms)
}

test "a notice that wouldn't be shown anyway doesn't keep a pin out of the fan" {
  var stack = Stack.new(two_pins)
  for text in ["A", "B", "C", "D"] { stack.post(at(0s), news(text)) }
  stack.move_pointer(at(0s), aim(20))
  stack.post(at(0s), upload("Up a"))
  expect layout(stack) == "A 0..40, B 48..88, C 96..136, Up a 144..208 [Cancel]"
  expect stack.waiting_count() == 1
}

test "a pin gives no head start in joining a fan" {
  var stack = Stack.new(Shape { ..two_pins, max_height: 200 })
  for text in ["A", "B", "C"] { stack.post(at(0s), news(text)) }
  stack.move_pointer(at(0s), aim(20))
  stack.post(at(0s), upload("Up a"))
  expect layout(stack) == "A 0..40, B 48..88, C 96..136" and stack.waiting_count() == 1
  stack.post(at(0s), Notice { ..news("Disk full"), importance: :urgent })
  expect layout(stack) == "A 0..40, B 48..88, C 96..136, Disk full 144..184"
  expect stack.waiting_count() == 1
}

test "nothing is pinned by default, and a new setting keeps the time that was left" {
  var stack = Stack.new()
  stack.post(at(0s), offline)
  stack.post(at(0s), news("Saved"))
  expect layout(stack) == "Offline 0..40, Saved 8..48 covered" and stack.next_expiry() is none
  stack.set_shape(at(5s), Shape { max_pinned: 1 })
  expect layout(stack) == "Offline 0..40, Saved 48..88" and stack.next_expiry() == at(7300ms)
  stack.set_shape(at(6s), Shape {})
  expect layout(stack) == "Offline 0..40, Saved 8..48 covered"
  expect stack.placements()[1].time_left == 1300ms
}

test "pins with no pile may fill the height, and open as a fan" {
  var stack = Stack.new(Shape { max_pinned: Int.max_value(), max_height: 136 })
  for text in ["Up a", "Up b"] { stack.post(at(0s), upload(text)) }
  y = each(0, 66, 135, 136)
  stack.move_pointer(at(0s), aim(y))
  expect layout(stack) == "Up a 0..64 [Cancel], Up b 72..136 [Cancel]"
  expect stack.is_fanned_out() == (y < 136)
}

test "a small lasting notice isn't pinned ahead of one that doesn't fit" {
  var stack = Stack.new(two_pins)
  stack.post(at(0s), Notice { ..upload("Tall"), height: each(553, 0x7fff_ffff) })
  stack.post(at(0s), upload("Small"))
  stack.post(at(0s), news("Saved"))
  expect layout(stack) == "Saved 0..40" and stack.waiting_count() == 2
}

test "an open fan doesn't move when the setting changes" {
  var stack = Stack.new(two_pins)
  _ = post_six(edit stack)
  stack.move_pointer(at(0s), aim(100))
  stack.set_shape(at(1s), Shape {})
  expect layout(stack)
    == "Up a 0..64 [Cancel], Up b 72..136 [Cancel], A 144..184, B 192..232, C 240..280"
  expect hovered(stack) == "Up b"
  stack.move_pointer(at(2s), none)
  expect layout(stack) == "A 0..40, B 8..48 covered, C 16..56 covered"
}

test "a pin that's lost just as the pointer arrives stays under it" {
  var stack = Stack.new(Shape { ..two_pins, max_height: 184 })
  for notice in [upload("Up a"), upload("Up b"), news("Saved")] { stack.post(at(0s), notice) }
  stack.post(at(0s), Notice { text: "Deleted", height: 64, buttons: ["Undo"] })
  expect layout(stack) == "Up a 0..64 [Cancel], Up b 72..136 [Cancel], Saved 144..184"

  // "Saved" expires in this call, and "Deleted" only fits beside one pin.
  stack.move_pointer(at(2300ms), aim(100))
  expect layout(stack) == "Up a 0..64 [Cancel], Up b 72..136 [Cancel]" and hovered(stack) == "Up b"
  stack.move_pointer(at(3s), none)
  expect layout(stack) == "Up a 0..64 [Cancel], Deleted 72..136 [Undo]"
}

test "pins that are held as the pointer arrives keep their buttons, and the tall notice waits" {
  var stack = Stack.new(Shape { ..two_pins, max_height: 184 })
  for notice in [upload("Up a"), upload("Up b")] { stack.post(at(0s), notice) }
  saved = stack.post(at(0s), news("Saved"))
  stack.post(at(0s), Notice { text: "Tall", height: 100 })
  stack.move_pointer(at(2300ms), aim(100))
  expect endings(edit stack) == [(saved, :expired)] and stack.is_fanned_out()
  expect layout(stack) == "Up a 0..64 [Cancel], Up b 72..136 [Cancel]" and hovered(stack) == "Up b"
  expect stack.waiting_count() == 1
}

test "a pile that widens to a resting pointer opens in its new shape" {
  var stack = Stack.new(Shape { width: 200 })
  stack.move_pointer(at(0s), aim(20))
  for notice in [upload("Up a"), news("Saved")] { stack.post(at(0s), notice) }
  expect layout(stack) == "Saved 0..40, Up a 8..48 covered"
  stack.set_shape(at(1s), two_pins)
  expect layout(stack) == "Up a 0..64 (Cancel), Saved 72..112" and stack.is_fanned_out()
}
