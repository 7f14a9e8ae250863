// The lemmas about what an open fan keeps, and which notices join it.

part of pile

// Just the live slots are kept, each in its own box, so they're still apart and reach no further.
proof fn kept_stay_put(slots: [Slot], entries: [Entry], shape: Shape, point: Point) {
  require slots.all_distinct(slot => slot.id) and are_apart(slots)

  spec kept = kept_of(slots, entries, shape, point)

  claim kept.all_distinct(slot => slot.id) and are_apart(kept)
  claim reach_over(kept, 0) <= reach_over(slots, 0)
  claim every slot in slots {
    if slot.is_live(entries) { kept.has(refreshed(slot, entries, shape, point)) }
  }

  claim every later in kept {
    later.is_live(entries) and slots.any(slot => later == refreshed(slot, entries, shape, point))
  }
}

// The entries that may join an open fan are those that have a slot in a fresh one.
proof fn chosen_are_spread(spread: [Slot], entries: [Entry], shape: Shape) {
  require are_spread(spread, shown_of(entries, shape), shape)
  claim chosen_of(entries, shape) == entries_in(spread, entries)

  shown = shown_of(entries, shape)
  prove every i in 0..shown.size { shown[i].id == spread[i].id }
}

// With no pins, they're simply the first in line.
proof fn chosen_without_pins(spread: [Slot], entries: [Entry], shape: Shape) {
  require are_spread(spread, shown_of(entries, shape), shape)
  require entries.all_distinct(entry => entry.id) and pins_of(entries, shape).is_empty()

  spec shown = shown_of(entries, shape)

  claim shown.size <= entries.size and chosen_of(entries, shape) == entries[..shown.size]
  claim entries_in(spread, entries[..shown.size]) == entries[..shown.size]

  prove pile_beside(pins_of(entries, shape), entries) == entries
  prove shown.filter(entry => is_among(entry, shown)) == shown
  prove entries[shown.size..].filter(entry => is_among(entry, shown)).is_empty()
}

// A walk along the line meets them one by one, in their order.
proof fn is_next_chosen(spread: [Slot], entries: [Entry], at: Int) {
  require 0 <= at < entries.size

  spec ahead = entries_in(spread, entries[..at]).size

  claim if is_shown(spread, entries[at]) {
    entries_in(spread, entries).get(ahead) == entries[at]
      and entries_in(spread, entries[..at + 1]).size == ahead + 1
  } else {
    entries_in(spread, entries[..at + 1]).size == ahead
  }
}

// The entry at `at` finds all the slots so far, and its own is no concern of those ahead of it.
proof fn joins_last(
  kept: [Slot],
  slots: [Slot],
  entries: [Entry],
  at: Int,
  slot: Slot,
  index: Int,
) {
  require 0 <= at < entries.size and 0 <= index <= slots.size
  require only_adds(kept, slots, entries[..at]) and not kept.has(slot)
  require every k in 0..at { entries[k].id != slot.id }

  spec joined = slots[..index] + [slot] + slots[index..]

  claim already_there(kept, joined, entries[..at]) == slots
  claim every k in 0..at {
    already_there(kept, joined, entries[..k]) == already_there(kept, slots, entries[..k])
  }

  prove already_there(kept, slots, entries[..at]) == slots
}
