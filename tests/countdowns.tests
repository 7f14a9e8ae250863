// How much time a notice gets, and which time counts against it.
import notices { Notice, Pace, Stack }
import ./helpers { aim, at, endings, four_seconds, hovered, lasting, news }

test "a notice expires when its reading time is up, and no sooner" {
  var stack = Stack.new()
  id = stack.post(at(0s), news("Saved"))
  expect stack.next_expiry() == at(2300ms)
  stack.advance(at(2300ms - 1us))
  expect endings(edit stack).is_empty()
  stack.advance(at(2300ms))
  expect endings(edit stack) == [(id, :expired)] and stack.next_expiry() is none
}

test "a post, a repeat and an update are all timed at the caller's pace" {
  var stack = Stack.new(pace: Pace { to_notice: 5s, per_character: 100ms, to_act: 10s })
  saved = news("Saved")
  id = stack.post(at(0s), saved)
  expect stack.next_expiry() == at(5500ms)
  stack.post(at(1s), saved)
  expect stack.next_expiry() == at(1s + 5500ms)
  expect stack.update(at(2s), id, Notice { ..saved, buttons: ["Undo"] })
  expect stack.next_expiry() == at(2s + 15_900ms)
}

test "a covered notice keeps the time that it had left" {
  var stack = Stack.new()
  saved = stack.post(at(0s), four_seconds("Saved"))
  failed = stack.post(at(1s), Notice { ..four_seconds("Failed"), importance: :urgent })
  stack.advance(at(5s))
  expect endings(edit stack) == [(failed, :expired)] and stack.next_expiry() == at(8s)
  stack.advance(at(8s))
  expect endings(edit stack) == [(saved, :expired)]
}

test "a late call doesn't expire a notice that was never drawn in front" {
  var stack = Stack.new()
  first = stack.post(at(0s), four_seconds("a"))
  stack.post(at(0s), four_seconds("b"))
  stack.advance(at(60s))
  expect endings(edit stack) == [(first, :expired)] and stack.next_expiry() == at(64s)
}

test "time in a hidden window doesn't count, though no call came during it" {
  var stack = Stack.new()
  stack.post(at(0s), four_seconds("Saved"))
  stack.set_visible(at(1s), false)
  expect stack.next_expiry() is none
  stack.set_visible(at(1h), true)
  expect endings(edit stack).is_empty() and stack.next_expiry() == at(1h + 3s)
}

test "a hover is remembered through a hiding, and stops the countdown until the pointer leaves" {
  var stack = Stack.new()
  stack.post(at(0s), news("Saved"))
  stack.move_pointer(at(1s), aim(20))
  stack.set_visible(at(2s), false)
  stack.set_visible(at(60s), true)
  expect hovered(stack) == "Saved" and stack.placements()[0].time_left == 1300ms
  expect stack.next_expiry() is none
  stack.move_pointer(at(61s), none)
  expect stack.next_expiry() == at(62_300ms)
}

test "a time that's past neither gives time back nor counts it twice" {
  var stack = Stack.new()
  stack.post(at(10s), four_seconds("Saved"))
  stack.advance(at(12s))
  stack.advance(at(1s))
  stack.advance(at(13s))
  expect stack.next_expiry() == at(14s)
}

test "a notice that's kept until dismissed outlasts the clock" {
  var stack = Stack.new()
  id = stack.post(at(0s), lasting("Offline"))
  stack.advance(MonotonicTime.distant_future())
  expect stack.dismiss(at(0s), id) and endings(edit stack) == [(id, :dismissed)]
}

test "a button that's pressed too late doesn't end the notice again" {
  var stack = Stack.new()
  id = stack.post(at(0s), Notice { ..four_seconds("Deleted"), buttons: ["Undo"] })
  expect not stack.act(at(4s), id, "Undo")
  expect endings(edit stack) == [(id, :expired)]
}
