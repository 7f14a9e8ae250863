// Whoever posted a repeat can withdraw the notice by the id that they were given.
import notices { Id, Notice, Stack }
import ./generated { notice_from }
import ./helpers { at, endings, four_seconds, lasting, tallies }

fn post_thrice(edit stack: Stack, notice: Notice) -> List<Id> {
  List.filled_by(3, _ => stack.post(at(0s), notice))
}

test "a merged id dismisses its notice, which ends once under its own id" {
  var stack = Stack.new()
  ids = post_thrice(edit stack, lasting("Offline"))
  _ = stack.take_endings()
  expect stack.dismiss(at(0s), ids[each(1, 2, 0)])
  expect endings(edit stack) == [(ids[0], :dismissed)] and stack.placements().is_empty()
  expect not stack.dismiss(at(0s), ids[each(0..3)]) and endings(edit stack).is_empty()
}

test "a merged id can't update its notice, or press its button" {
  var stack = Stack.new()
  ids = post_thrice(edit stack, Notice { ..lasting("Offline"), buttons: ["Retry"] })
  _ = stack.take_endings()
  shown = stack.placements()
  expect not stack.update(at(0s), ids[1], lasting("Online"))
  expect not stack.act(at(0s), ids[1], "Retry")
  expect stack.placements() == shown and endings(edit stack).is_empty()
}

test "a merged id follows its notice to the back of the line" {
  var stack = Stack.new()
  ids = post_thrice(edit stack, four_seconds("Saved"))
  other = stack.post(at(0s), four_seconds("Other"))
  for second in [3s, 5s] { stack.post(at(second), four_seconds("Saved")) }
  expect tallies(stack) == [(other, "Other", 1), (ids[0], "Saved", 5)]
  expect stack.dismiss(at(5s), ids[1]) and tallies(stack) == [(other, "Other", 1)]
}

test "a merged id doesn't reach a later notice like the one that has expired" {
  var stack = Stack.new()
  ids = post_thrice(edit stack, four_seconds("Saved"))
  expect not stack.dismiss(at(4s), ids[1])
  later = post_thrice(edit stack, four_seconds("Saved"))
  expect not stack.dismiss(at(4s), ids[2]) and tallies(stack) == [(later[0], "Saved", 3)]
}

test "whatever is posted, the latest id withdraws it, and each post ends just once" (
  numbers: List<u8>,
) {
  var stack = Stack.new()
  ids = numbers.map(number => stack.post(at(0s), notice_from(number % 16)))
  for i, id in reverse ids {
    has_ended = stack.dismiss(at(0s), id)
    expect has_ended or i < ids.size - 1
  }

  expect endings(edit stack).map(((id, _)) => Int(id)).sorted() == ids.map(id => Int(id))
}
