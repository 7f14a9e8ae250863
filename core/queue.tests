const saved = Notice { text: "Saved", height: 40 }
const failed = Notice { text: "Upload failed", height: 60, buttons: ["Retry"] }

fn Queue.ids(self) -> List<Id> { @entries.map(entry => entry.id) }

test "the more important go first, and equals go in the order that they came" {
  var queue = Queue.new()
  low = queue.post(Notice { ..saved, importance: :low })
  first = queue.post(saved)
  urgent = queue.post(Notice { ..failed, importance: :urgent })
  second = queue.post(failed)
  expect queue.ids() == [urgent, first, second, low]
}

test "a notice that doesn't expire lets its equals go first, but not the less important" {
  var queue = Queue.new()
  lasting = queue.post(
    each(Notice { ..failed, progress: 5 }, Notice { ..failed, lifetime: :until_dismissed })
  )
  low = queue.post(Notice { ..saved, importance: :low })
  passing = queue.post(saved)
  expect queue.ids() == [passing, lasting, low]
}

test "a notice ends once, and its ending is collected once" {
  var queue = Queue.new()
  id = queue.post(failed)
  expect queue.dismiss(id)
  expect not queue.dismiss(id) and not queue.act(id, "Retry")
  expect queue.take_endings() == [Ending { id, notice: failed, reason: :dismissed }]
  expect queue.take_endings().is_empty() and queue.entries.is_empty()
}

test "only a button that the notice has can be acted on" {
  var queue = Queue.new()
  id = queue.post(failed)
  expect not queue.act(id, "Undo")
  expect queue.act(id, "Retry")
  expect queue.take_endings() == [Ending { id, notice: failed, reason: :acted("Retry") }]
}

test "an old id doesn't reach a newer notice" {
  var queue = Queue.new()
  gone = queue.post(saved)
  expect queue.dismiss(gone)
  newer = queue.post(saved)
  expect not queue.dismiss(gone) and queue.ids() == [newer]
}
