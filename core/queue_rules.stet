// The terms for claims about a queue.

part of queue

spec fn is_in_order(entries: [Entry]) -> Bool {
  every j in 0..entries.size {
    every i in 0..j { entries[i].notice.rank() >= entries[j].notice.rank() }
  }
}

// It keeps no more ids than it counts, and they're in the order in which they were posted.
spec fn Tally.is_sound(self, posts: Int) -> Bool {
  @merged.size <= @count and are_ascending(@merged) and every id in @merged { Int(id) < posts }
}

spec fn are_ascending(ids: [Id]) -> Bool {
  every j in 0..ids.size {
    every i in 0..j { Int(ids[i]) < Int(ids[j]) }
  }
}

spec fn Queue.was_merged(self, id: Id, into: Id) -> Bool {
  @endings.any(ending => ending.id == id and ending.reason == :merged(into))
    or @collected.any(ending => ending.id == id and ending.reason == :merged(into))
}

pub spec fn Queue.has_expired(self, id: Id) -> Bool {
  @endings.any(ending => ending.id == id and ending.reason == :expired)
}

pub spec fn Queue.count_with_key(self, key: Text) -> Int {
  @entries.count(entry => entry.notice.merging == :by_key(key))
}

// The own id of the live notice that stands for a post.
pub spec fn standing_for(live: [Entry], id: Id) -> Id? {
  if live.any(entry => entry.id == id) { return id }
  live.first_where(entry => entry.tally.merged.has(id))?.id
}

// Whether this still has the earlier queue's pace, and all of its endings.
pub spec fn Queue.continues(self, earlier: Queue) -> Bool {
  @pace == earlier.pace
    and @collected == earlier.collected
    and @endings.starts_with(earlier.endings)
}

// Each notice that says what it said earlier has the same tally, and any other has a fresh one.
pub spec fn Queue.tallies_follow_text(self, earlier: Queue) -> Bool {
  opaque
  every entry in @entries {
    any was in earlier.entries {
      was.id == entry.id
        and entry.tally == if entry.notice.text == was.notice.text { was.tally } else { Tally {} }
    }
  }
}

// The rest say what each change does. They take the entries and endings that it found, and not the
// earlier queue, so that a Stack can claim the same of a call in which time passes first.

// Whether that one entry has left those that were live, and its ending is the only new one.
pub spec fn Queue.has_just_ended(
  self,
  live: [Entry],
  ended: [Ending],
  id: Id,
  reason: Reason,
) -> Bool {
  live.find_where(entry => entry.id == id) is some(at)
    and @entries == live.without(at)
    and @endings == ended + [Ending { id, notice: live[at].notice, reason }]
}

// A post ends as merged into the first live entry that it repeats or that has its key. A repeat is
// counted there, and any other replaces it. With no such entry it joins the line, and nothing ends.
pub spec fn Queue.has_just_posted(
  self,
  live: [Entry],
  ended: [Ending],
  id: Id,
  notice: Notice,
) -> Bool {
  opaque
  if live.find_where(entry => notice.merges_into(entry.notice)) is some(at) {
    @entries.first_where(entry => entry.id == live[at].id) is some(later)
      and is_tally_after(later.tally, live[at], id, notice)
      and @has_just_renewed(live, at, notice, later.tally)
      and @endings == ended + [Ending { id, notice, reason: :merged(live[at].id) }]
  } else {
    @has_just_lined_up(live, id, notice, Tally {}) and @endings == ended
  }
}

// A repeat is one more post that the entry stands for, and a replacement is the only one.
spec fn is_tally_after(tally: Tally, earlier: Entry, id: Id, notice: Notice) -> Bool {
  if notice.repeats(earlier.notice) {
    tally.count == earlier.tally.count + 1 and tally.merged == earlier.tally.merged + [id]
  } else {
    tally.count == 1 and tally.merged == [id]
  }
}

// Only the named entry has changed, if it's live, and a new height alone hasn't renewed it. A new
// text has replaced it.
pub spec fn Queue.has_just_updated(self, live: [Entry], id: Id, notice: Notice) -> Bool {
  opaque
  at = live.find_where(entry => entry.id == id) else return @entries == live
  if live[at].notice == Notice { ..notice, height: live[at].notice.height } {
    @entries == live.with_item_at(at, Entry { ..live[at], notice })
  } else {
    tally = if notice.text == live[at].notice.text { live[at].tally } else { Tally {} }
    @has_just_renewed(live, at, notice, tally)
  }
}

// One entry has new contents and all of their time, and the others are as they were. It keeps its
// place for as long as it keeps its rank and has some of its turn left.
spec fn Queue.has_just_renewed(self, live: [Entry], at: Int, notice: Notice, tally: Tally) -> Bool {
  earlier = live.get(at) else return false
  time_left = notice.duration(@pace)
  has_turn_left = time_left is none or earlier.turn_left > 0s
  if has_turn_left and notice.rank() == earlier.notice.rank() {
    @entries == live.with_item_at(at, Entry { ..earlier, notice, time_left, tally })
  } else {
    @has_just_lined_up(live.without(at), earlier.id, notice, tally)
  }
}

// One entry has gone in just ahead of those that it outranks, with all of its time and a whole turn
// to come, and the others are as they were.
spec fn Queue.has_just_lined_up(
  self,
  others: [Entry],
  id: Id,
  notice: Notice,
  tally: Tally,
) -> Bool {
  time_left = notice.duration(@pace)
  entry = Entry { id, notice, time_left, tally, turn_left: time_left else 0s }
  at = others.find_where(other => other.notice.rank() < notice.rank()) else others.size
  @entries == others[..at] + [entry] + others[at..]
}
