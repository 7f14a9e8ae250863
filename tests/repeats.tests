import notices { Notice, Shape, Stack }
import ./helpers { aim, at, endings, four_seconds, layout, shown_ids, tallies }

test "a repeat is counted on the first, whose countdown starts again" {
  var stack = Stack.new()
  first = stack.post(at(0s), four_seconds("Saved"))
  second = stack.post(at(1s), four_seconds("Saved"))
  third = stack.post(at(3s), four_seconds("Saved"))
  expect endings(edit stack) == [(second, :merged(first)), (third, :merged(first))]
  expect tallies(stack) == [(first, "Saved", 3)]
  expect stack.next_expiry() == at(7s)
  expect stack.dismiss(at(3s), second) and endings(edit stack) == [(first, :dismissed)]
}

test "a repeat finds a notice that's waiting" {
  var stack = Stack.new(Shape { max_shown: 1 })
  stack.post(at(0s), four_seconds("Other"))
  first = stack.post(at(0s), four_seconds("Saved"))
  second = stack.post(at(0s), four_seconds("Saved"))
  expect endings(edit stack) == [(second, :merged(first))] and stack.waiting_count() == 1
}

test "a notice that has expired isn't revived" {
  var stack = Stack.new()
  first = stack.post(at(0s), four_seconds("Saved"))
  stack.post(at(4s), four_seconds("Saved"))
  expect endings(edit stack) == [(first, :expired)] and stack.placements()[0].count == 1
}

test "a notice that differs in what it says, offers or asks for isn't a repeat" {
  saved = four_seconds("Saved")
  different = each(
    four_seconds("saved"),
    Notice { ..saved, importance: :urgent },
    Notice { ..saved, buttons: ["Undo"] },
    Notice { ..saved, lifetime: :until_dismissed },
    Notice { ..saved, progress: 5 },
    Notice { ..saved, merging: :by_key("Saved") },
    Notice { ..saved, merging: :kept_apart },
  )

  expect each(not merges(saved, different), not merges(different, saved))
}

test "progress notices with no key, and those that are kept apart, never merge" {
  twin = each(
    Notice { ..four_seconds("a"), progress: 5 },
    Notice { ..four_seconds("a"), merging: :kept_apart },
  )
  expect not merges(twin, twin)
}

test "notices with the same key merge, and show the newer text" {
  one = Notice { ..four_seconds("Saved a.txt"), merging: :by_key("saved") }
  expect not merges(one, Notice { ..one, merging: :by_key("sent") })
  var stack = Stack.new()
  id = stack.post(at(0s), one)
  stack.post(at(0s), Notice { ..one, text: "Saved b.txt", height: 70 })
  expect layout(stack) == "Saved b.txt 0..70" and shown_ids(stack) == [id]
}

test "a taller repeat doesn't resize the notice under the pointer" {
  var stack = Stack.new()
  id = stack.post(at(0s), four_seconds("Saved"))
  stack.move_pointer(at(0s), aim(30))
  stack.post(at(1s), Notice { ..four_seconds("Saved"), height: 70 })
  expect layout(stack) == "Saved 0..40"
  expect shown_ids(stack) == [id] and stack.placements()[0].count == 2
}

test "a notice that keeps repeating gives way once it has had its turn" {
  var stack = Stack.new()
  chatty = stack.post(at(0s), four_seconds("Saved"))
  failed = stack.post(at(0s), four_seconds("Failed"))
  for second in 1..=8 {
    stack.post(at(second * 1s), four_seconds("Saved"))
    expect stack.placements()[0].id == if 4 <= second < 8 { failed } else { chatty }
  }

  expect endings(edit stack).has((failed, :expired)) and stack.placements()[0].count == 9
}

test "a notice that has given way gets a whole turn when it's in front again" {
  var stack = Stack.new()
  a = stack.post(at(0s), four_seconds("a"))
  b = stack.post(at(0s), four_seconds("b"))
  for second in 1..=20 {
    stack.post(at(second * 1s), four_seconds("a"))
    stack.post(at(second * 1s), four_seconds("b"))
    expect stack.placements()[0].id == if second / 4 % 2 == 0 { a } else { b }
  }
}

test "a repeat whose text keeps growing still gives way" {
  var stack = Stack.new()
  var saved = Notice { text: "Saved", height: 40, merging: :by_key("saved") }
  stack.post(at(0s), saved)
  failed = stack.post(at(0s), four_seconds("Failed"))
  for second in 1..=60 {
    saved.text += " holiday-photo-{second}.jpg"
    stack.post(at(second * 1s), saved)
  }

  expect endings(edit stack).has((failed, :expired))
}

fn merges(first: Notice, second: Notice) -> Bool {
  var stack = Stack.new()
  id = stack.post(at(0s), first)
  repeat = stack.post(at(0s), second)
  endings(edit stack) == [(repeat, :merged(id))]
}
