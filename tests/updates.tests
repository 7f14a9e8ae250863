// What an update does to a notice's contents, countdown, count and place in line.
import notices { Notice, Stack }
import ./helpers { at, endings, four_seconds, lasting, layout, news, shown_ids, tallies, upload }

test "progress is updated in place, and the countdown starts when the job is done" {
  var stack = Stack.new()
  first = stack.post(at(0s), upload("Uploading"))
  second = stack.post(at(0s), upload("Uploading"))
  expect stack.update(at(1h), first, upload("Uploading", 50))
  expect layout(stack) == "Uploading 0..64 [Cancel], Uploading 8..72 covered"
  expect shown_ids(stack) == [first, second] and stack.next_expiry() is none
  expect stack.placements()[0].notice.progress == 50
  expect stack.update(at(2h), first, four_seconds("Uploaded"))
  expect layout(stack) == "Uploaded 0..40, Uploading 8..48 covered"
  expect shown_ids(stack) == [first, second] and stack.next_expiry() == at(2h + 4s)
  expect endings(edit stack).is_empty()
}

test "a job that finishes passes those that haven't, but doesn't cover what's being read" {
  var stack = Stack.new()
  slow = stack.post(at(0s), upload("Uploading"))
  quick = stack.post(at(0s), upload("Uploading"))
  saved = stack.post(at(0s), four_seconds("Saved"))
  expect stack.update(at(1s), quick, four_seconds("Uploaded"))
  expect shown_ids(stack) == [saved, quick, slow]
}

test "new text restarts the countdown, and a new height doesn't" {
  var stack = Stack.new()
  id = stack.post(at(0s), four_seconds("a"))
  expect stack.update(at(1s), id, Notice { ..four_seconds("a"), height: 70 })
  expect layout(stack) == "a 0..70" and shown_ids(stack) == [id] and stack.next_expiry() == at(4s)
  expect stack.update(at(2s), id, four_seconds("b"))
  expect stack.next_expiry() == at(6s)
}

test "an update doesn't revive a notice that the user closed" {
  var stack = Stack.new()
  id = stack.post(at(0s), upload("Uploading"))
  stack.dismiss(at(1s), id)
  expect not stack.update(at(2s), id, upload("Uploading", 50))
  expect stack.placements().is_empty() and endings(edit stack) == [(id, :dismissed)]
}

test "new text starts the count again, and cuts off the earlier merged ids" {
  var stack = Stack.new()
  syncing = Notice { ..lasting("Syncing"), merging: each(:by_text, :by_key("sync")) }
  ids = List.filled_by(3, _ => stack.post(at(0s), syncing))
  expect stack.update(at(0s), ids[0], Notice { ..syncing, buttons: ["Stop"] })
  expect tallies(stack) == [(ids[0], "Syncing", 3)]
  expect stack.update(at(0s), ids[0], Notice { ..syncing, text: "Sync failed" })
  expect tallies(stack) == [(ids[0], "Sync failed", 1)]
  expect not stack.dismiss(at(0s), ids[1]) and tallies(stack) == [(ids[0], "Sync failed", 1)]
  expect stack.dismiss(at(0s), ids[0])
}

test "any other update keeps the count and the merged ids" {
  var stack = Stack.new()
  syncing = lasting("Syncing")
  ids = List.filled_by(3, _ => stack.post(at(0s), syncing))
  updated = each(
    syncing,
    four_seconds("Syncing"),
    Notice { ..syncing, height: 64 },
    Notice { ..syncing, importance: :urgent },
    Notice { ..syncing, buttons: ["Stop"] },
    Notice { ..syncing, progress: 5 },
    Notice { ..syncing, merging: :kept_apart },
  )

  expect stack.update(at(0s), ids[0], updated) and tallies(stack) == [(ids[0], "Syncing", 3)]
  expect stack.dismiss(at(0s), ids[1])
}

test "an update that makes two notices alike doesn't merge them, and a post goes to the first" {
  var stack = Stack.new()
  a = stack.post(at(0s), news("A"))
  b = stack.post(at(0s), news("B"))
  expect stack.update(at(0s), b, news("A"))
  expect tallies(stack) == [(a, "A", 1), (b, "A", 1)] and endings(edit stack).is_empty()
  repeat = stack.post(at(0s), news("A"))
  expect endings(edit stack) == [(repeat, :merged(a))]
  expect tallies(stack) == [(a, "A", 2), (b, "A", 1)]
}

test "a notice whose importance changes lines up behind its new equals" {
  var stack = Stack.new()
  a = stack.post(at(0s), Notice { ..news("A"), importance: :urgent })
  b = stack.post(at(0s), news("B"))
  c = stack.post(at(0s), news("C"))
  expect stack.update(at(1s), c, Notice { ..news("C"), importance: :urgent })
  expect shown_ids(stack) == [a, c, b]
  expect stack.next_expiry() == at(2060ms)
  expect stack.update(at(1s), a, news("A"))
  expect shown_ids(stack) == [c, b, a]
  expect stack.placements().all(placed => placed.time_left == 2060ms)
  expect stack.next_expiry() == at(3060ms)
}
