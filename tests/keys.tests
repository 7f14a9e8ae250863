// A key makes one notice of a job, whatever its posts say.
import notices { Id, Notice, Reason, Stack }
import ./helpers {
  at, endings, four_seconds, keyed, lasting, layout, merges, news, shown_ids, tallies,
}

test "a job's progress and its outcome are one notice under a key, and several without" {
  var stack = Stack.new()
  var ids = List<Id>()
  for progress in 0..=100 {
    ids.push(stack.post(at(0s), keyed("u", Notice { ..news("Up"), progress })))
  }

  expect tallies(stack) == [(ids[0], "Up", 1)] and stack.waiting_count() == 0
  expect stack.placements()[0].notice.progress == 100
  expect endings(edit stack) == ids[1..].map(id => (id, Reason.merged(ids[0])))

  stack.post(at(0s), keyed("u", news("Uploaded")))
  expect tallies(stack) == [(ids[0], "Uploaded", 1)] and stack.next_expiry() == at(2480ms)

  for _ in 0..2 { stack.post(at(0s), Notice { ..news("Up"), progress: 0 }) }
  expect stack.placements().size == 3 and stack.waiting_count() == 0
}

test "a new status replaces the old one with its key, and lines up by its own importance" {
  var stack = Stack.new()
  offline = keyed("net", Notice { ..lasting("Offline"), importance: :urgent })
  first = stack.post(at(0s), offline)
  second = stack.post(at(0s), offline)
  expect tallies(stack) == [(first, "Offline", 2)]

  other = stack.post(at(0s), news("A"))
  fourth = stack.post(at(0s), keyed("net", news("Back online")))
  expect tallies(stack) == [(other, "A", 1), (first, "Back online", 1)]
  expect layout(stack) == "A 0..40, Back online 8..48 covered"
  expect stack.next_expiry() == at(2060ms) and stack.placements()[1].time_left == 2660ms

  _ = stack.take_endings()
  expect not stack.dismiss(at(0s), second)
  expect stack.dismiss(at(0s), each(fourth, first)) and endings(edit stack) == [(first, :dismissed)]
}

test "if an update has left two with a key, a post goes to the first, though it repeats the other" {
  var stack = Stack.new()
  behind = stack.post(at(0s), keyed("net", lasting("Offline")))
  ahead = stack.post(at(0s), news("Slow"))
  expect stack.update(at(0s), ahead, keyed("net", news("Slow")))
  expect tallies(stack) == [(ahead, "Slow", 1), (behind, "Offline", 1)]

  id = stack.post(at(0s), keyed("net", lasting("Still offline")))
  expect endings(edit stack) == [(id, :merged(ahead))]
  expect tallies(stack) == [(behind, "Offline", 1), (ahead, "Still offline", 1)]
}

test "notices with the same key merge, and show the newer text" {
  one = Notice { ..four_seconds("Saved a.txt"), merging: :by_key("saved") }
  expect not merges(one, Notice { ..one, merging: :by_key("sent") })
  var stack = Stack.new()
  id = stack.post(at(0s), one)
  stack.post(at(0s), Notice { ..one, text: "Saved b.txt", height: 70 })
  expect layout(stack) == "Saved b.txt 0..70" and shown_ids(stack) == [id]
}

test "a keyed post that changes only the text is a repeat, but such an update counts one" {
  var stack = Stack.new()
  first = stack.post(at(0s), keyed("sync", lasting("Syncing")))
  second = stack.post(at(0s), keyed("sync", lasting("Sync failed")))
  expect tallies(stack) == [(first, "Sync failed", 2)] and stack.waiting_count() == 0
  expect stack.update(at(0s), first, keyed("sync", lasting("Sync stopped")))
  expect tallies(stack) == [(first, "Sync stopped", 1)]
  expect not stack.dismiss(at(0s), second)
}
