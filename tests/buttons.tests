// In an open fan, new buttons show as promptly as new text, unless the notice is under the pointer
// or taller than its box.
import notices { Id, Notice, Shape, Stack }
import ./helpers {
  aim, at, endings, four_seconds, keyed, layout, news, shown_ids, undoable, upload,
}

const failed = Notice {
  text: "Failed",
  height: 64,
  importance: :urgent,
  buttons: ["Retry"],
  lifetime: :until_dismissed,
}

// Pins two uploads and points at y. Returns the stack and the first upload's id.
fn fan_of_uploads(y: Int) -> (Stack, Id) {
  var stack = Stack.new(Shape { max_pinned: 2 })
  up_a = stack.post(at(0s), upload("Up a"))
  stack.post(at(0s), upload("Up b"))
  stack.move_pointer(at(0s), aim(y))
  (stack, up_a)
}

test "an upload that fails in an open fan shows Retry at once" {
  var (stack, up_a) = fan_of_uploads(100)
  expect stack.update(at(1s), up_a, failed)
  expect layout(stack) == "Failed 0..64 [Retry], Up b 72..136 [Cancel]"
  stack.move_pointer(at(2s), aim(30))
  expect not stack.act(at(2s), up_a, "Cancel")
  expect stack.act(at(2s), up_a, "Retry")
  expect endings(edit stack) == [(up_a, :acted("Retry"))]
}

test "buttons come, change order and go, in a box that keeps its size" {
  var (stack, up_a) = fan_of_uploads(66)
  expect stack.update(at(0s), up_a, Notice { ..news("Done"), buttons: ["Open", "Share"] })
  expect layout(stack) == "Done 0..64 [Open] [Share], Up b 72..136 [Cancel]"
  expect stack.update(at(0s), up_a, Notice { ..news("Done"), buttons: ["Share", "Open"] })
  expect layout(stack) == "Done 0..64 [Share] [Open], Up b 72..136 [Cancel]"
  expect stack.update(at(0s), up_a, news("Done"))
  expect layout(stack) == "Done 0..64, Up b 72..136 [Cancel]"
  expect stack.placements()[0].time_left == 2240ms and stack.next_expiry() is none
}

test "a notice that's taller than its box keeps the buttons that it last showed" {
  var (stack, up_a) = fan_of_uploads(100)
  expect stack.update(at(0s), up_a, Notice { ..failed, height: 65 })
  expect layout(stack) == "Failed 0..64 (Cancel), Up b 72..136 [Cancel]"
  expect stack.update(at(0s), up_a, failed)
  expect layout(stack) == "Failed 0..64 [Retry], Up b 72..136 [Cancel]"
  expect stack.update(at(0s), up_a, Notice { ..failed, height: 80, buttons: ["Details"] })
  expect layout(stack) == "Failed 0..64 (Retry), Up b 72..136 [Cancel]"
  stack.move_pointer(at(0s), none)
  expect layout(stack) == "Failed 0..80 [Details], Up b 88..152 [Cancel]"
}

test "a repeat that makes a notice fit again brings its buttons" {
  var (stack, up_a) = fan_of_uploads(100)
  expect stack.update(at(0s), up_a, Notice { ..failed, height: 80 })
  repeat = stack.post(at(0s), failed)
  expect endings(edit stack) == [(repeat, :merged(up_a))] and stack.placements()[0].count == 2
  expect layout(stack) == "Failed 0..64 [Retry], Up b 72..136 [Cancel]"
}

test "a notice of the pile gets its new button, and keeps its place in line" {
  var stack = Stack.new()
  ids = ["A", "B", "C"].map(text => stack.post(at(0s), news(text)))
  stack.move_pointer(at(0s), aim(20))
  expect stack.update(at(1s), ids[1], undoable("B"))
  expect layout(stack) == "A 0..40, B 48..88 [Undo], C 96..136"
  expect stack.placements()[1].time_left == 5300ms
  stack.move_pointer(at(5s), none)
  expect layout(stack) == "A 0..40, B 8..48 covered, C 16..56 covered"
  expect stack.next_expiry() == at(7060ms)
}

test "a notice that joined the fan later gets its new buttons" {
  var stack = Stack.new(Shape { max_pinned: 2 })
  stack.post(at(0s), news("Saved"))
  stack.move_pointer(at(0s), aim(20))
  up_a = stack.post(at(0s), upload("Up a"))
  expect layout(stack) == "Saved 0..40, Up a 48..112 [Cancel]"
  halfway = Notice { ..upload("Up a", 50), buttons: ["Pause", "Cancel"] }
  expect stack.update(at(0s), up_a, halfway)
  expect layout(stack) == "Saved 0..40, Up a 48..112 [Pause] [Cancel]"
}

test "the notice under the pointer gets its new buttons once the pointer is off its box" {
  var (stack, up_a) = fan_of_uploads(0)
  expect stack.update(at(1s), up_a, failed)
  expect layout(stack) == "Failed 0..64 (Cancel), Up b 72..136 [Cancel]"
  stack.move_pointer(at(1h), aim(63))
  expect layout(stack) == "Failed 0..64 (Cancel), Up b 72..136 [Cancel]"
  stack.move_pointer(at(1h), aim(each(64, 100)))
  expect layout(stack) == "Failed 0..64 [Retry], Up b 72..136 [Cancel]"
  expect stack.is_fanned_out() and endings(edit stack).is_empty()
}

test "buttons that were held back under the pointer don't count as shown" {
  var (stack, up_a) = fan_of_uploads(30)
  expect stack.update(at(0s), up_a, failed)
  expect stack.update(at(0s), up_a, Notice { ..failed, height: 80 })
  stack.move_pointer(at(0s), aim(100))
  expect layout(stack) == "Failed 0..64 (Cancel), Up b 72..136 [Cancel]"
}

test "Cancel doesn't turn into Delete under the pointer" {
  var stack = Stack.new()
  id = stack.post(at(0s), upload("Uploading", 99))
  stack.move_pointer(at(0s), aim(30))
  done = Notice { ..four_seconds("Uploaded"), height: 70, buttons: ["Delete"] }
  expect stack.update(at(1s), id, done)
  expect layout(stack) == "Uploaded 0..64 (Cancel)"
  expect shown_ids(stack) == [id] and stack.placements()[0].notice == done
  expect not stack.act(at(1s), id, "Cancel")

  stack.move_pointer(at(2s), none)
  expect layout(stack) == "Uploaded 0..70 [Delete]" and shown_ids(stack) == [id]
}

test "a notice that's replaced under the pointer keeps its button labels" {
  var stack = Stack.new()
  stack.post(at(0s), keyed("u", upload("Up")))
  stack.move_pointer(at(0s), aim(30))
  stack.post(at(0s), keyed("u", Notice { text: "Failed", height: 64, buttons: ["Retry"] }))
  expect layout(stack) == "Failed 0..64 (Cancel)"
  stack.move_pointer(at(0s), none)
  expect layout(stack) == "Failed 0..64 [Retry]" and stack.next_expiry() == at(5660ms)
}
