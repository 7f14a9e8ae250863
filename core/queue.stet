// The line, which is the notices that haven't ended in order of their rank, and the endings that
// the caller hasn't collected yet. The first in line may be pinned, so it's the pile that says
// which notice is in front.

part queue_rules, queue_lemmas

import ./notice { Delay, Notice, Pace }

// Stands for one post to one stack. Ids are never reused.
pub type Id = distinct Int

// Why a notice left. `acted` holds the label of the button, and `merged` the notice that now
// stands for this one.
pub type Reason = expired | dismissed | acted(Text) | merged(Id)

pub data Ending { id: Id, notice: Notice, reason: Reason }

// The posts that a notice stands for. It starts again when the notice is replaced.
pub data Tally {
  count: Size = 1,
  // The ids of those that were merged into it, oldest first. Each can dismiss it.
  merged: List<Id> = [],
}

// This is a binary search, since a notice can gather any number of ids, and a dismissal may look
// through those of every notice. They're sorted because each post's id is higher than the last.
fn Tally.has_merged(self, id: Id) -> Bool {
  proved require are_ascending(@merged)
  claim result == @merged.has(id)

  @merged.get(@merged.partition_point(other => Int(other) < Int(id))) == id
}

pub data Entry {
  id: Id,
  notice: Notice,
  // This is none for a notice that doesn't expire.
  time_left: Delay?,
  tally: Tally,
  // What's left of the time that it had when it took its place in line. A merge or an update
  // starts its countdown again, but not this. It's unused for a notice that doesn't expire.
  turn_left: Duration,
}

// Makes an entry that's about to line up. Its turn is all the time that it has now.
fn Entry.with_new_turn(
  id: Id,
  take notice: Notice,
  time_left: Delay?,
  take tally: Tally = Tally {},
) -> Entry {
  Entry { id, notice, time_left, tally, turn_left: time_left else 0s }
}

// A notice that's replaced no longer stands for its earlier posts: its count is 1 again, and their
// ids don't dismiss it.
fn Entry.mark_replaced(edit self) { @tally = Tally {} }

pub type Queue {
  pub readonly pace: Pace,
  pub readonly entries: List<Entry> = [],
  pub readonly endings: List<Ending> = [],
  pub readonly posts: Size = 0,
  // Every ending that has been handed to the caller.
  pub readonly collected: ProofOnly<List<Ending>> = proof_only([]),
}
  // Rule 1: each notice that was posted is either still here or has just one ending, and no other
  // has any.
  claim every id: Id {
    @entries.count(entry => entry.id == id)
        + @endings.count(ending => ending.id == id)
        + @collected.count(ending => ending.id == id)
      == if 0 <= Int(id) < @posts { 1 } else { 0 }
  }

  claim is_in_order(@entries)
  claim @entries.all_distinct(entry => entry.id)
  claim every entry in @entries { (entry.time_left is not none) == entry.notice.expires() }

  claim every entry in @entries { entry.tally.is_sound(@posts) }

  // A merged id can dismiss only the notice that its own ending names.
  claim every entry in @entries {
    every id in entry.tally.merged { @was_merged(id, entry.id) }
  }

  // Nothing is more important than the first in line.
  claim every entry in @entries {
    Int(entry.notice.importance) <= Int(@entries[0].notice.importance)
  }

  claim every pub method except [take_endings] { @continues(old self) }

  // Only reading runs a countdown down, or makes a notice expire.
  claim every pub method except [count_down, take_endings] {
    (every entry in @entries {
      entry.time_left == entry.notice.duration(@pace)
        or (old @entries).any(
          earlier => earlier.id == entry.id and earlier.time_left == entry.time_left
        )
    }) and every id: Id { @has_expired(id) == (old self).has_expired(id) }
  }

pub fn Queue.new(pace: Pace = Pace {}) -> Queue { Queue { pace } }

pub fn Queue.post(edit self, take notice: Notice) -> Id {
  claim Int(result) == old @posts and @posts == old @posts + 1
  claim @has_just_posted(old @entries, old @endings, result, old notice)
  claim every key: Text {
    @count_with_key(key) <= max((old self).count_with_key(key), 1)
  }

  id = Id(@posts)
  prove @entries.count(entry => entry.id == id) == 0
  @posts += 1
  if @entries.find_where(entry => notice.merges_into(entry.notice)) is some(at) {
    @endings.push(Ending { id, notice, reason: :merged(@entries[at].id) })
    edit entry = @entries[at]
    if notice.repeats(entry.notice) { entry.tally.count += 1 } else { entry.mark_replaced() }
    entry.tally.merged.push(id)
    @renew(at, notice)
  } else {
    time_left = notice.duration(@pace)
    line_up(edit @entries, Entry.with_new_turn(id, notice, time_left))
  }

  id
}

// Returns false if the notice has ended already.
pub fn Queue.update(edit self, id: Id, take notice: Notice) -> Bool {
  claim result == (old @entries).any(entry => entry.id == id)
  claim @has_just_updated(old @entries, id, old notice) and @endings == old @endings
  claim @tallies_follow_text(old self)
  claim every entry in @entries { entry.id == id or (old @entries).has(entry) }

  at = @position(id) else return false
  if notice.text != @entries[at].notice.text { @entries[at].mark_replaced() }

  // Measuring a notice again gives the user nothing new to read.
  if notice == Notice { ..@entries[at].notice, height: notice.height } {
    @entries[at].notice = notice
  } else {
    @renew(at, notice)
  }

  true
}

// Returns false if no live notice has that id, or still stands for that post.
pub fn Queue.dismiss(edit self, id: Id) -> Bool {
  claim if standing_for(old @entries, id) is some(own_id) {
    result and @has_just_ended(old @entries, old @endings, own_id, :dismissed)
  } else {
    not result and identical(self, old self)
  }

  at = @position(id) else @entries.find_where(entry => entry.tally.has_merged(id)) else return false
  @end(at, :dismissed)
  true
}

// Returns false if the notice has ended already, or has no such button.
pub fn Queue.act(edit self, id: Id, label: Str) -> Bool {
  claim result == (old @entries).any(entry => entry.id == id and entry.notice.buttons.has(label))
  claim if result {
    @has_just_ended(old @entries, old @endings, id, :acted(label))
  } else {
    identical(self, old self)
  }

  at = @position(id) else return false
  if not @entries[at].notice.buttons.has(label) { return false }
  @end(at, :acted(label))
  true
}

// Counts a stretch of reading against one notice. Any time that it had no need for is dropped and
// not passed on, since the caller hasn't drawn the next one in front yet.
pub fn Queue.count_down(edit self, id: Id, elapsed: Duration) {
  require elapsed >= 0s

  at = @position(id) else return
  time_left = @entries[at].time_left else return
  if elapsed >= time_left {
    @end(at, :expired)
  } else {
    @entries[at].time_left = time_left - elapsed
    @entries[at].turn_left -= elapsed
  }
}

pub fn Queue.take_endings(edit self) -> List<Ending> {
  claim result == old @endings and @endings.is_empty() and @collected == old @collected + result

  @collected = proof_only(@collected + @endings)
  @endings.take()
}

pub fn Queue.get(self, id: Id) -> read Entry? { @entries.first_where(entry => entry.id == id) }

fn Queue.position(self, id: Id) -> Int? { @entries.find_where(entry => entry.id == id) }

fn Queue.end(edit self, at: Int, take reason: Reason) {
  require 0 <= at < @entries.size

  Entry { id, notice, .. } = @entries.remove(at)
  @endings.push(Ending { id, notice, reason })
}

// Gives an entry new contents, and all the time that they need. It lines up again if its rank
// changes, and also once it has had a whole turn, or one that kept coming back would cover the
// others forever.
fn Queue.renew(edit self, at: Int, take notice: Notice) {
  require 0 <= at < @entries.size

  time_left = notice.duration(@pace)
  has_had_turn = time_left is not none and @entries[at].turn_left <= 0s
  if has_had_turn or notice.rank() != @entries[at].notice.rank() {
    Entry { id, tally, .. } = @entries.remove(at)
    line_up(edit @entries, Entry.with_new_turn(id, notice, time_left, tally))
  } else {
    @entries[at].notice = notice
    @entries[at].time_left = time_left
  }
}

// Puts an entry behind all of those of its own rank or higher.
fn line_up(edit entries: List<Entry>, take entry: Entry) {
  ahead = entries.find_last_where(other => other.notice.rank() >= entry.notice.rank())
  entries.insert(if ahead is some(at) { at + 1 } else { 0 }, entry)
}
