// A fan whose last notice has ended, where the second click of a double click is still to come.
import notices { Notice, Shape, Stack }
import ./helpers { aim, at, four_seconds, hovered, layout, shown_ids, undoable, upload }

// Retry has been clicked on the only notice, at 1 s.
fn after_retry(shape: Shape = Shape {}) -> Stack {
  var stack = Stack.new(shape)
  failed = stack.post(at(0s), Notice { text: "Upload failed", height: 64, buttons: ["Retry"] })
  stack.move_pointer(at(0s), aim(50))
  expect stack.act(at(1s), failed, "Retry")
  stack
}

test "what a click on the only notice posts appears beyond its hole" {
  var stack = after_retry()
  stack.post(at(1s), upload("Uploading"))
  expect layout(stack) == "Uploading 72..136 [Cancel]" and hovered(stack) is none
  stack.advance(at(5s))
  expect layout(stack) == "Uploading 72..136 [Cancel]"
  stack.move_pointer(at(5s), none)
  expect layout(stack) == "Uploading 0..64 [Cancel]"
}

test "an empty fan is over after exactly 500 ms, whatever calls come in between" {
  var stack = after_retry()
  stack.advance(at(1400ms))
  expect stack.is_fanned_out() and stack.placements().is_empty() and stack.next_expiry() is none

  var in_time = copy stack
  in_time.post(at(each(1499ms, 1500ms - 1us)), upload("Uploading"))
  expect layout(in_time) == "Uploading 72..136 [Cancel]"

  var too_late = copy stack
  too_late.post(at(1500ms), upload("Uploading"))
  expect layout(too_late) == "Uploading 0..64 (Cancel)" and hovered(too_late) == "Uploading"

  stack.advance(at(1500ms))
  expect not stack.is_fanned_out()
}

test "an empty fan is over as soon as the pointer leaves it" {
  var stack = after_retry()
  stack.move_pointer(at(1100ms), each(none, aim(64)))
  expect not stack.is_fanned_out()
  stack.post(at(1200ms), upload("Uploading"))
  expect layout(stack) == "Uploading 0..64 [Cancel]"
}

test "a notice that was waiting joins beyond the hole of the last one shown" {
  var stack = Stack.new(Shape { max_shown: 1 })
  first = stack.post(at(0s), undoable("Deleted a"))
  stack.post(at(0s), undoable("Deleted b"))
  stack.move_pointer(at(0s), aim(20))
  stack.act(at(1s), first, "Undo")
  expect layout(stack) == "Deleted b 48..88 [Undo]" and hovered(stack) is none
  expect stack.placements()[0].time_left == 5780ms
}

test "a fan that empties again has a new 500 ms" {
  var stack = after_retry()
  id = stack.post(at(1100ms), upload("Uploading"))
  stack.dismiss(at(1400ms), id)
  stack.advance(at(1899ms))
  expect stack.is_fanned_out()
  stack.advance(at(1900ms))
  expect not stack.is_fanned_out()
}

test "an empty fan with no room at its far end takes a notice in beside the pointer" {
  var stack = after_retry(Shape { max_height: 123 })
  stack.post(at(1s), upload("Uploading"))
  expect layout(stack) == "Uploading 59..123 [Cancel]"
}

test "the pile starts again if an empty fan has no place for the first in line" {
  var stack = after_retry(Shape { max_height: each(100, 122) })
  stack.post(at(1s), upload("Uploading"))
  expect layout(stack) == "Uploading 0..64 (Cancel)" and hovered(stack) == "Uploading"
}

test "a click that's reported late has its 500 ms from the latest time given" {
  var stack = after_retry()
  id = stack.post(at(1s), upload("Uploading"))
  stack.advance(at(3s))
  stack.act(at(2s), id, "Cancel")
  stack.post(at(3499ms), upload("Uploading"))
  expect layout(stack) == "Uploading 144..208 [Cancel]"
}

test "a finger that lifts between two taps ends the empty fan" {
  var stack = after_retry()
  stack.move_pointer(at(1s), none)
  stack.post(at(1s), upload("Uploading"))
  stack.move_pointer(at(1100ms), aim(50))
  expect layout(stack) == "Uploading 0..64 [Cancel]" and hovered(stack) == "Uploading"
}

test "an emptied fan with no place for the next notice starts again at the edge" {
  var stack = Stack.new(Shape { max_shown: 1, max_height: 40 })
  a = stack.post(at(0s), four_seconds("a"))
  b = stack.post(at(0s), four_seconds("b"))
  stack.move_pointer(at(0s), aim(10))
  stack.dismiss(at(1s), a)
  expect layout(stack) == "b 0..40" and shown_ids(stack) == [b]
  stack.dismiss(at(2s), b)
  expect stack.is_fanned_out()
  stack.advance(at(2500ms))
  expect not stack.is_fanned_out()
}
