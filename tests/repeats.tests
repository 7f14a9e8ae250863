// Which posts are repeats, and what merging one does.
import notices { Notice, Shape, Stack }
import ./helpers { at, endings, four_seconds, merges, tallies }

test "a repeat is counted on the first, whose countdown starts again" {
  var stack = Stack.new()
  first = stack.post(at(0s), four_seconds("Saved"))
  second = stack.post(at(1s), four_seconds("Saved"))
  third = stack.post(at(3s), four_seconds("Saved"))
  expect endings(edit stack) == [(second, :merged(first)), (third, :merged(first))]
  expect tallies(stack) == [(first, "Saved", 3)]
  expect stack.next_expiry() == at(7s)
  expect stack.dismiss(at(3s), second) and endings(edit stack) == [(first, :dismissed)]
}

test "a repeat finds a notice that's waiting" {
  var stack = Stack.new(Shape { max_shown: 1 })
  stack.post(at(0s), four_seconds("Other"))
  first = stack.post(at(0s), four_seconds("Saved"))
  second = stack.post(at(0s), four_seconds("Saved"))
  expect endings(edit stack) == [(second, :merged(first))] and stack.waiting_count() == 1
}

test "a notice that has expired isn't revived" {
  var stack = Stack.new()
  first = stack.post(at(0s), four_seconds("Saved"))
  stack.post(at(4s), four_seconds("Saved"))
  expect endings(edit stack) == [(first, :expired)] and stack.placements()[0].count == 1
}

test "a notice that differs in what it says, offers or asks for isn't a repeat" {
  saved = four_seconds("Saved")
  different = each(
    four_seconds("saved"),
    Notice { ..saved, importance: :urgent },
    Notice { ..saved, buttons: ["Undo"] },
    Notice { ..saved, lifetime: :until_dismissed },
    Notice { ..saved, progress: 5 },
    Notice { ..saved, merging: :by_key("Saved") },
    Notice { ..saved, merging: :kept_apart },
  )

  expect each(not merges(saved, different), not merges(different, saved))
}

test "progress notices with no key, and those that are kept apart, never merge" {
  twin = each(
    Notice { ..four_seconds("a"), progress: 5 },
    Notice { ..four_seconds("a"), merging: :kept_apart },
  )
  expect not merges(twin, twin)
}
