// The lemmas about a queue.

part of queue

// No notice that's in line has expired.
pub proof fn none_in_line_has_expired(queue: Queue) {
  claim every entry in queue.entries { not queue.has_expired(entry.id) }

  prove every entry in queue.entries {
    queue.entries.count(other => other.id == entry.id) == 1
      and queue.endings.count(ending => ending.id == entry.id) == 0
  }
}
