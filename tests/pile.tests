// Which notices a closed pile shows, and how it covers them.
import notices { Notice, Shape, Stack }
import ./helpers { at, endings, four_seconds, layout, shown_ids, undoable }

test "covered notices peek out behind the front one, at its height and without buttons" {
  var stack = Stack.new()
  a = stack.post(at(0s), Notice { ..four_seconds("a"), buttons: ["Undo"] })
  b = stack.post(at(0s), Notice { ..four_seconds("b"), height: 90, buttons: ["Retry"] })
  c = stack.post(at(0s), Notice { ..four_seconds("c"), height: 5 })
  expect layout(stack) == "a 0..40 [Undo], b 8..48 covered, c 13..53 covered"
  expect shown_ids(stack) == [a, b, c]
}

test "covered notices stick out by the caller's peek" {
  peek = each(0, 3, 20)
  var stack = Stack.new(Shape { peek })
  a = stack.post(at(0s), four_seconds("a"))
  b = stack.post(at(0s), four_seconds("b"))
  c = stack.post(at(0s), four_seconds("c"))
  expect layout(stack)
    == "a 0..40, b {peek}..{peek + 40} covered, c {2 * peek}..{2 * peek + 40} covered"
  expect shown_ids(stack) == [a, b, c]
}

test "a notice waits for a place, and has all of its time when it gets one" {
  var stack = Stack.new(Shape { max_shown: 1 })
  a = stack.post(at(0s), four_seconds("a"))
  b = stack.post(at(0s), four_seconds("b"))
  expect layout(stack) == "a 0..40" and shown_ids(stack) == [a] and stack.waiting_count() == 1
  stack.advance(at(4s))
  expect layout(stack) == "b 0..40" and shown_ids(stack) == [b] and stack.waiting_count() == 0
  expect stack.placements()[0].time_left == 4s
}

test "an urgent notice takes the front of a full pile, and the last goes back to waiting" {
  var stack = Stack.new(Shape { max_shown: 2 })
  a = stack.post(at(0s), four_seconds("a"))
  stack.post(at(0s), four_seconds("b"))
  urgent = stack.post(at(0s), Notice { ..four_seconds("c"), importance: :urgent })
  expect layout(stack) == "c 0..40, a 8..48 covered"
  expect shown_ids(stack) == [urgent, a] and stack.waiting_count() == 1
}

test "only as many are shown as would fit when fanned out" {
  var stack = Stack.new(Shape { max_height: 87 })
  a = stack.post(at(0s), four_seconds("a"))
  b = stack.post(at(0s), four_seconds("b"))
  stack.post(at(0s), Notice { ..four_seconds("small"), height: 10 })
  expect layout(stack) == "a 0..40" and shown_ids(stack) == [a]
  stack.set_shape(at(0s), Shape { max_height: 88 })
  expect layout(stack) == "a 0..40, b 8..48 covered" and shown_ids(stack) == [a, b]
}

test "a notice that's taller than the room is shown alone" {
  var stack = Stack.new(Shape { max_height: 100 })
  tall = stack.post(at(0s), Notice { ..four_seconds("tall"), height: 0x7fff_ffff })
  stack.post(at(0s), four_seconds("b"))
  expect layout(stack) == "tall 0..{0x7fff_ffff}" and shown_ids(stack) == [tall]
}

test "a shortcut can press the button of a notice that's waiting or covered" {
  var stack = Stack.new()
  posted = ["A", "B", "C", "D"].map(text => stack.post(at(0s), undoable(text)))
  expect stack.act(at(1s), posted[3], "Undo")
  expect stack.act(at(1s), posted[1], "Undo")
  expect endings(edit stack) == [(posted[3], :acted("Undo")), (posted[1], :acted("Undo"))]
  expect layout(stack) == "A 0..40 [Undo], C 8..48 covered"
  expect stack.placements()[0].time_left == 4300ms
}
