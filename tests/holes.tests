// Where a notice joins an open fan that has no room at its far end.
import notices { Notice, Shape, Stack }
import ./helpers { aim, at, hovered, layout, news }

const disk_full = Notice { text: "Disk full", height: 40, importance: :urgent }

// The pointer rests on "A" while eleven others come and go.
fn fan_of_holes() -> Stack {
  var stack = Stack.new()
  stack.post(at(0s), news("A"))
  stack.move_pointer(at(0s), aim(20))
  for i in 1..=11 {
    id = stack.post(at(0s), news("Saved {i}"))
    expect layout(stack) == "A 0..40, Saved {i} {48 * i}..{48 * i + 40}"
    stack.dismiss(at(0s), id)
  }

  stack
}

test "holes don't keep news away from a resting pointer" {
  var stack = fan_of_holes()
  stack.post(at(1s), Notice { ..disk_full, importance: each(:urgent, :normal, :low) })
  expect layout(stack) == "A 0..40, Disk full 48..88" and stack.waiting_count() == 0
}

test "a notice that fills a hole keeps clear of the pointer" {
  var stack = fan_of_holes()
  stack.move_pointer(at(1s), aim(60))
  stack.post(at(1s), disk_full)
  expect layout(stack) == "A 0..40, Disk full 69..109"
}

test "a waiting notice joins as soon as the pointer is out of its way" {
  var stack = Stack.new(Shape { max_height: 136 })
  ids = ["A", "B", "C", "D"].map(text => stack.post(at(0s), news(text)))
  stack.move_pointer(at(0s), aim(20))
  stack.dismiss(at(1s), ids[0])
  expect layout(stack) == "B 48..88, C 96..136" and stack.waiting_count() == 1
  stack.move_pointer(at(2s), aim(47))
  expect layout(stack) == "B 48..88, C 96..136" and stack.waiting_count() == 1
  stack.move_pointer(at(3s), aim(48))
  expect layout(stack) == "D 0..40, B 48..88, C 96..136" and hovered(stack) == "B"
}

test "a fan doesn't shrink when a hole is filled" {
  var stack = fan_of_holes()
  stack.post(at(1s), disk_full)
  stack.move_pointer(at(2s), aim(567))
  expect layout(stack) == "A 0..40, Disk full 48..88"
  stack.move_pointer(at(2s), aim(568))
  expect not stack.is_fanned_out()
}

test "a fan grows to cover a notice that starts in a hole and ends past it" {
  var stack = fan_of_holes()
  stack.post(at(1s), Notice { text: "Report", height: 552 })
  stack.move_pointer(at(2s), aim(599))
  expect layout(stack) == "A 0..40, Report 48..600" and hovered(stack) == "Report"
  stack.move_pointer(at(2s), aim(600))
  expect not stack.is_fanned_out()
}

test "notices that join together choose in the order of the line, and each tries the far end" {
  var stack = fan_of_holes()
  stack.set_shape(at(1s), Shape { max_shown: 1 })
  stack.post(at(1s), news("B"))
  stack.post(at(1s), Notice { text: "Thin", height: 24 })
  stack.post(at(1s), news("C"))
  stack.set_shape(at(2s), Shape { max_shown: 4 })
  expect layout(stack) == "A 0..40, B 48..88, C 96..136, Thin 576..600"
}
