// The terms that a Stack's claims are written in. Most compare a stack before and after one call.

part of notices

// Whether the pile is up to date with the line.
spec fn Stack.is_arranged(self) -> Bool {
  @pile.shows(@queue.entries) and @pile.has_latest_buttons(@queue.entries)
}

// Whether the user can read a notice: it's the pile's front, in a visible window, and the pointer
// isn't holding the pile open.
spec fn Stack.is_readable(self, id: Id) -> Bool {
  @is_visible
    and @pile.reach is none
    and @pile.slots.get(@pile.pinned) is some(front)
    and front.id == id
    and not is_under(@pile.pointer, @pile.shape, front)
}

// How long a notice was readable between two calls.
spec fn time_read(before: Stack, after: Stack, id: Id) -> Duration {
  if before.is_readable(id) { after.now - before.now } else { 0s }
}

// Whether an entry's countdown went down by just the time that it was readable.
spec fn has_counted_on(before: Stack, after: Stack, entry: Entry) -> Bool {
  any earlier in before.queue.entries {
    earlier.id == entry.id
      and if earlier.time_left is some(left) {
        entry.time_left == left - time_read(before, after, entry.id)
      } else {
        entry.time_left is none
      }
  }
}

// Each countdown has either done that, or started afresh with all of its time.
spec fn counts_only_reading(before: Stack, after: Stack) -> Bool {
  every entry in after.queue.entries {
    has_counted_on(before, after, entry)
      or entry.time_left == entry.notice.duration(after.queue.pace)
  }
}

// A notice expires exactly when it has been readable for all the time that it had left.
spec fn expires_only_when_read(before: Stack, after: Stack) -> Bool {
  every entry in before.queue.entries {
    after.queue.has_expired(entry.id)
      == (entry.time_left is some(left) and left <= time_read(before, after, entry.id))
  }
}

// How long a notice will have been readable for, if the next call comes at `now`.
spec fn Stack.reading_until(self, now: MonotonicTime, id: Id) -> Duration {
  if @is_readable(id) and now > @now { now - @now } else { 0s }
}

// The line that a call's event finds, once the time since the previous call has been counted.
spec fn Stack.live_at(self, now: MonotonicTime) -> [Entry] {
  opaque
  entries = @queue.entries
  at = entries.find_where(entry => @is_readable(entry.id)) else return entries
  front = entries[at]
  left = front.time_left else return entries
  time = @reading_until(now, front.id)
  if left <= time { return entries.without(at) }
  entries.with_item_at(at, Entry {
    ..front,
    time_left: left - time,
    turn_left: front.turn_left - time,
  })
}

// The endings that it finds.
spec fn Stack.endings_at(self, now: MonotonicTime) -> [Ending] {
  opaque
  if @queue.entries.first_where(entry => @is_readable(entry.id)) is some(front)
      and front.time_left is some(left)
      and left <= @reading_until(now, front.id) {
    @queue.endings + [Ending { id: front.id, notice: front.notice, reason: :expired }]
  } else {
    @queue.endings
  }
}

// Time has passed, and nothing else has happened to any notice.
spec fn only_passes_time(before: Stack, after: Stack) -> Bool {
  after.queue.entries == before.live_at(after.now)
    and after.queue.endings == before.endings_at(after.now)
}

// Time has passed, and then just that notice has ended, for that reason.
spec fn only_ends(before: Stack, after: Stack, id: Id, reason: Reason) -> Bool {
  after.queue.has_just_ended(before.live_at(after.now), before.endings_at(after.now), id, reason)
}

// Time has passed, and then just that notice has been added or merged.
spec fn only_posts(before: Stack, after: Stack, id: Id, posted: Notice) -> Bool {
  after.queue.has_just_posted(before.live_at(after.now), before.endings_at(after.now), id, posted)
}

// Time has passed, and then just that notice has been updated, which ends none.
spec fn only_updates(before: Stack, after: Stack, id: Id, updated: Notice) -> Bool {
  after.queue.has_just_updated(before.live_at(after.now), id, updated)
    and after.queue.endings == before.endings_at(after.now)
}

spec fn Stack.is_pointing_at(self, id: Id) -> Bool {
  @pile.slots.any(slot => slot.id == id and is_under(@pile.pointer, @pile.shape, slot))
}

// The notice under the pointer keeps its box and its buttons, unless it has itself ended.
spec fn holds_aim(before: Stack, after: Stack) -> Bool {
  every slot in before.pile.slots {
    if before.pile.reach is not none
        and is_under(after.pile.pointer, after.pile.shape, slot)
        and slot.is_live(after.queue.entries) {
      after.pile.slots.has(slot)
    }
  }
}

// A live notice is disarmed from when it comes under a resting pointer until the pointer moves.
spec fn disarms_until_moved(before: Stack, after: Stack) -> Bool {
  every entry in after.queue.entries {
    has_come_under = after.is_pointing_at(entry.id) and not before.is_pointing_at(entry.id)
    after.disarmed.has(entry.id)
      == (after.pile.pointer == before.pile.pointer
        and (has_come_under or before.disarmed.has(entry.id)))
  }
}

// If the pointer hasn't moved, and is on a notice with an enabled button, it was on it already.
spec fn offers_no_stray_click(before: Stack, after: Stack) -> Bool {
  if after.pile.pointer == before.pile.pointer {
    every placed in after.placements() {
      if placed.is_hovered and placed.buttons.any(button => button.is_enabled) {
        before.is_pointing_at(placed.id)
      }
    }
  }
}

// Unless the front has expired, the pins and the front stay as they were, wherever the pointer
// goes.
spec fn keeps_pins_and_front(before: Stack, after: Stack) -> Bool {
  if before.pile.reach is none and after.queue.entries.size == before.queue.entries.size {
    after.pile.uncovered().starts_with(before.pile.uncovered())
  }
}

// Whether a notice is drawn at its full height, with its own buttons, and isn't covered.
spec fn is_drawn_whole(entry: Entry, placed: Placement) -> Bool {
  placed.id == entry.id
    and placed.height == entry.notice.height
    and placed.buttons.map(button => button.label) == entry.notice.buttons
    and not placed.is_covered
}

spec fn is_drawn_as(slot: Slot, placed: Placement) -> Bool {
  placed.id == slot.id
    and placed.offset == slot.offset
    and placed.height == slot.height
    and placed.buttons.map(button => button.label) == slot.buttons
}

spec fn has_contents_of(entry: Entry, placed: Placement) -> Bool {
  placed.id == entry.id
    and placed.notice == entry.notice
    and placed.count == entry.tally.count
    and placed.time_left == entry.time_left
}
