// When the pile fans out, what stays put in the fan, and who joins it at its far end.
import notices { Id, Notice, Point, Shape, Stack }
import ./helpers { aim, at, endings, four_seconds, hovered, layout, news, shown_ids, undoable }

fn post_three(edit stack: Stack) -> (Id, Id, Id) {
  a = stack.post(at(0s), four_seconds("a"))
  b = stack.post(at(0s), Notice { ..four_seconds("b"), height: 60, buttons: ["Retry"] })
  (a, b, stack.post(at(0s), four_seconds("c")))
}

test "the pile fans out under the pointer, and the front notice stays where it was" {
  var stack = Stack.new()
  (a, b, c) = post_three(edit stack)
  stack.move_pointer(at(0s), each(Point { x: 0, y: 0 }, Point { x: 359, y: 55 }))
  expect layout(stack) == "a 0..40, b 48..108 [Retry], c 116..156" and shown_ids(stack) == [a, b, c]
}

test "pointing at a strip fans out from the front, and may hover another notice" {
  var stack = Stack.new()
  for text in ["A", "B", "C"] { stack.post(at(0s), undoable(text)) }
  stack.move_pointer(at(0s), aim(52))
  expect layout(stack) == "A 0..40 [Undo], B 48..88 [Undo], C 96..136 [Undo]"
  expect hovered(stack) == "B"
}

test "the space between the front and a strip that stands apart opens the fan" {
  var stack = Stack.new(Shape { peek: 50 })
  stack.post(at(0s), Notice { ..news("A"), height: 20 })
  stack.post(at(0s), Notice { ..news("B"), height: 64 })
  expect layout(stack) == "A 0..20, B 50..70 covered"
  stack.move_pointer(at(0s), aim(30))
  expect stack.is_fanned_out() and layout(stack) == "A 0..20, B 28..92" and hovered(stack) == "B"
}

test "a fan and its arrivals are spaced by the caller's gap" {
  gap = each(0, 3, 20)
  var stack = Stack.new(Shape { gap })
  a = stack.post(at(0s), four_seconds("a"))
  b = stack.post(at(0s), four_seconds("b"))
  stack.move_pointer(at(0s), aim(10))
  c = stack.post(at(1s), four_seconds("c"))
  expect layout(stack) == "a 0..40, b {40 + gap}..{80 + gap}, c {80 + 2 * gap}..{120 + 2 * gap}"
  expect shown_ids(stack) == [a, b, c]
}

test "a pointer that's just beside the pile doesn't open it" {
  var stack = Stack.new()
  _ = post_three(edit stack)
  stack.move_pointer(at(0s), each(aim(-1), aim(56), Point { x: -1, y: 0 }, Point { x: 360, y: 0 }))
  expect not stack.is_fanned_out()
}

test "the fan stays open across its gaps, and closes past its end" {
  var stack = Stack.new()
  (a, b, c) = post_three(edit stack)
  for y in 0..156 {
    stack.move_pointer(at(0s), aim(y))
    expect stack.is_fanned_out()
  }

  expect stack.placements().map(placed => placed.is_hovered) == [false, false, true]
  stack.move_pointer(at(0s), aim(156))
  expect layout(stack) == "a 0..40, b 8..48 covered, c 16..56 covered"
  expect shown_ids(stack) == [a, b, c]
}

test "time on the pile doesn't count, though no call came during it" {
  var stack = Stack.new()
  _ = post_three(edit stack)
  stack.move_pointer(at(1s), aim(10))
  expect stack.next_expiry() is none
  stack.move_pointer(at(1h), none)
  expect endings(edit stack).is_empty() and stack.next_expiry() == at(1h + 3s)
}

test "a notice that appears under a resting pointer is hovered" {
  var stack = Stack.new()
  stack.move_pointer(at(0s), aim(10))
  expect not stack.is_fanned_out()
  stack.post(at(1s), four_seconds("a"))
  expect stack.placements()[0].is_hovered and stack.next_expiry() is none
}

test "the hovered notice stays put while others leave and arrive" {
  var stack = Stack.new()
  (a, b, c) = post_three(edit stack)
  stack.move_pointer(at(0s), aim(10))
  stack.move_pointer(at(0s), aim(100))
  stack.dismiss(at(1s), a)
  urgent = stack.post(at(2s), Notice { ..four_seconds("d"), importance: :urgent })
  expect layout(stack) == "b 48..108 [Retry], c 116..156, d 164..204"
  expect shown_ids(stack) == [b, c, urgent]
  stack.move_pointer(at(3s), none)
  expect layout(stack) == "d 0..40, b 8..48 covered, c 16..56 covered"
  expect shown_ids(stack) == [urgent, b, c]
}

test "a taller repeat doesn't resize the notice under the pointer" {
  var stack = Stack.new()
  id = stack.post(at(0s), four_seconds("Saved"))
  stack.move_pointer(at(0s), aim(30))
  stack.post(at(1s), Notice { ..four_seconds("Saved"), height: 70 })
  expect layout(stack) == "Saved 0..40"
  expect shown_ids(stack) == [id] and stack.placements()[0].count == 2
}

test "nothing slides under the pointer after a click" {
  var stack = Stack.new()
  (a, b, c) = post_three(edit stack)
  waiting = stack.post(at(0s), four_seconds("d"))
  stack.move_pointer(at(0s), aim(10))
  stack.move_pointer(at(0s), aim(130))
  stack.dismiss(at(1s), c)
  expect layout(stack) == "a 0..40, b 48..108 [Retry], d 164..204"
  expect shown_ids(stack) == [a, b, waiting]
  expect stack.placements().all(placed => not placed.is_hovered)
}

test "a pointer that's left on a full pile doesn't keep urgent news away" {
  var stack = Stack.new()
  (a, b, c) = post_three(edit stack)
  stack.move_pointer(at(0s), aim(10))
  stack.post(at(1s), four_seconds("can wait"))
  urgent = stack.post(at(2s), Notice { ..four_seconds("d"), importance: :urgent })
  expect layout(stack) == "a 0..40, b 48..108 [Retry], c 116..156, d 164..204"
  expect shown_ids(stack) == [a, b, c, urgent]
  expect stack.waiting_count() == 1
}

test "an arrival that the fan has no room for waits until the pointer leaves" {
  var stack = Stack.new(Shape { max_height: 203 })
  _ = post_three(edit stack)
  stack.move_pointer(at(0s), aim(10))
  urgent = stack.post(at(1s), Notice { ..four_seconds("d"), importance: :urgent })
  expect stack.placements().size == 3 and stack.waiting_count() == 1
  stack.move_pointer(at(2s), none)
  expect stack.placements()[0].id == urgent
}

test "in an open fan, a small arrival waits behind one that doesn't fit" {
  var stack = Stack.new(Shape { max_height: 200 })
  (a, b, c) = post_three(edit stack)
  stack.move_pointer(at(0s), aim(10))
  stack.dismiss(at(1s), b)
  stack.dismiss(at(1s), c)
  stack.move_pointer(at(1s), aim(100))

  // A closed pile would show both, but beside the pointer there's only room for the small one.
  tall = stack.post(at(2s), Notice { ..four_seconds("tall"), height: 92 })
  small = stack.post(at(2s), Notice { ..four_seconds("small"), height: 10 })
  expect layout(stack) == "a 0..40" and shown_ids(stack) == [a] and stack.waiting_count() == 2
  stack.dismiss(at(3s), tall)
  expect layout(stack) == "a 0..40, small 164..174" and shown_ids(stack) == [a, small]
}

test "notices that join an open fan together keep their order" {
  var stack = Stack.new(Shape { max_shown: 1 })
  (a, b, c) = post_three(edit stack)
  stack.move_pointer(at(0s), aim(10))
  stack.set_shape(at(1s), Shape { max_shown: 3, gap: 2 })
  expect layout(stack) == "a 0..40, b 42..102 [Retry], c 104..144" and shown_ids(stack) == [a, b, c]
}

test "a smaller shape doesn't trim an open fan, and applies once the pointer leaves" {
  var stack = Stack.new()
  for text in ["A", "B", "C"] { stack.post(at(0s), undoable(text)) }
  stack.move_pointer(at(0s), aim(20))
  stack.set_shape(at(0s), Shape { max_height: 40, max_shown: 1 })
  expect layout(stack) == "A 0..40 [Undo], B 48..88 [Undo], C 96..136 [Undo]"
  expect stack.waiting_count() == 0
  stack.move_pointer(at(0s), none)
  expect layout(stack) == "A 0..40 [Undo]" and stack.waiting_count() == 2
  expect stack.next_expiry() == at(5300ms)
}
