// After a freeze, README.md has callers give the queued events the time at which drawing resumes.
import notices { Point, Stack }
import ./helpers { at, endings, undoable }

test "mouse moves that queued up in a freeze expire only the notice that was in front" {
  var stack = Stack.new()
  ids = ["a", "b", "c", "d", "e"].map(name => { stack.post(at(0s), undoable("Deleted {name}")) })

  for y in 0..1875 { stack.move_pointer(at(30s), Point { x: 900, y }) }
  stack.advance(at(30s))
  expect endings(edit stack) == [(ids[0], :expired)]
  front = stack.placements()[0]
  expect front.id == ids[1] and front.time_left == 5780ms and stack.next_expiry() == at(35_780ms)
}
