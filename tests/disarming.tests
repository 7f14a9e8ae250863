// A notice that comes under a resting pointer is disarmed: its buttons are disabled, so that they
// can't catch a click that was meant for the app.
import notices { Id, Notice, Shape, Stack }
import ./helpers { aim, at, endings, hovered, layout }

const saved = Notice { text: "Saved", height: 40, buttons: ["Open"] }
const disk_full = Notice { text: "Disk full", height: 64, importance: :urgent, buttons: ["Delete"] }

// "Disk full" has come under a pointer that rests just past "Saved". Returns the stack and its id.
fn after_arrival() -> (Stack, Id) {
  var stack = Stack.new()
  stack.post(at(0s), saved)
  stack.move_pointer(at(0s), aim(50))
  id = stack.post(at(0s), disk_full)
  (stack, id)
}

test "a notice that comes under a resting pointer is disarmed until that moves" {
  var (stack, _) = after_arrival()
  expect hovered(stack) == "Disk full"
  expect layout(stack) == "Disk full 0..64 (Delete), Saved 72..112 [Open]"
  stack.move_pointer(at(60s), aim(50))
  expect layout(stack) == "Disk full 0..64 (Delete), Saved 72..112 [Open]"
  stack.move_pointer(at(60s), aim(51))
  expect layout(stack) == "Disk full 0..64 [Delete], Saved 72..112 [Open]"
}

test "a pile that starts again under the pointer is disarmed, but a shortcut still works" {
  var stack = Stack.new(Shape { max_height: 100 })
  a = stack.post(at(0s), Notice { text: "A", height: 64, buttons: ["Undo"] })
  stack.move_pointer(at(0s), aim(30))
  expect stack.act(at(0s), a, "Undo")
  b = stack.post(at(0s), Notice { text: "B", height: 64, buttons: ["Undo"] })
  expect hovered(stack) == "B" and layout(stack) == "B 0..64 (Undo)"
  expect stack.act(at(0s), b, "Undo")
  expect endings(edit stack) == [(a, :acted("Undo")), (b, :acted("Undo"))]
}

test "an expiry that brings a taller notice under the pointer disarms it" {
  var stack = Stack.new()
  stack.post(at(0s), saved)
  stack.post(at(0s), Notice { ..disk_full, importance: :normal })
  stack.move_pointer(at(0s), aim(50))
  if each(false, true) { stack.advance(at(9s)) } else { stack.move_pointer(at(9s), aim(50)) }
  expect layout(stack) == "Disk full 0..64 (Delete)"
}

test "no repeat, update or hiding enables a disarmed notice's buttons" {
  var (stack, id) = after_arrival()
  stack.post(at(1s), disk_full)
  expect stack.update(at(2s), id, Notice { ..disk_full, text: "No room" })
  stack.set_visible(at(3s), false)
  stack.set_visible(at(4s), true)
  expect layout(stack) == "No room 0..64 (Delete), Saved 72..112 [Open]"
}

test "each notice that a new shape brings under the pointer stays disarmed, even once it's clear" {
  var (stack, id) = after_arrival()
  stack.set_shape(at(0s), Shape { width: 100 })
  expect hovered(stack) is none and layout(stack) == "Disk full 0..64 (Delete), Saved 8..72 covered"
  expect stack.update(at(0s), id, Notice { ..disk_full, height: 40 })
  stack.set_shape(at(0s), Shape { peek: 16 })
  expect layout(stack) == "Disk full 0..40 (Delete), Saved 48..88 (Open)"
  stack.move_pointer(at(0s), none)
  stack.move_pointer(at(0s), aim(20))
  expect layout(stack) == "Disk full 0..40 [Delete], Saved 48..88 [Open]"
}
