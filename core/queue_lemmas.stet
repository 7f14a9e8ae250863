// The lemmas about a queue.

part of queue

// No entry has an ending, and the front one isn't in line a second time.
pub proof fn entries_are_live(queue: Queue) {
  claim every entry in queue.entries { not queue.has_expired(entry.id) }
  claim every i in 1..queue.entries.size { queue.entries[i].id != queue.entries[0].id }

  prove every entry in queue.entries {
    queue.entries.count(other => other.id == entry.id) == 1
      and queue.endings.count(ending => ending.id == entry.id) == 0
  }
}
