// The lemmas about which notices are pinned and shown.

part of pile

// A lasting entry follows those ahead of it among the lasting ones. If it's the last pin, the pins
// are just the lasting entries up to it.
proof fn pins_through(entries: [Entry], at: Int) {
  require entries.all_distinct(entry => entry.id)
  require 0 <= at < entries.size and not entries[at].notice.expires()

  spec count = lasting(entries[..at]).size + 1

  claim count <= lasting(entries).size
  claim lasting(entries)[..count] == lasting(entries[..at]) + [entries[at]]
  claim every i, entry in entries {
    is_among(entry, lasting(entries)[..count]) == (i <= at and not entry.notice.expires())
  }

  prove entries == entries[..at + 1] + entries[at + 1..]
}

// Giving up the last pin leaves the same front, or makes that pin the front, so the rest still fit.
proof fn one_pin_fewer_fits(count: Int, entries: [Entry], shape: Shape) {
  require entries.all_distinct(entry => entry.id)
  require count > 0 and can_pin(count + 1, entries, shape)
  claim can_pin(count, entries, shape)

  fewer = lasting(entries)[..count]
  more = lasting(entries)[..count + 1]
  last = lasting(entries)[count]
  prove every entry in entries {
    is_among(entry, more) == (is_among(entry, fewer) or entry == last)
  }
}

// So stopping at the first that doesn't fit pins as many as can be.
proof fn no_more_fit(count: Int, limit: Int, entries: [Entry], shape: Shape) {
  require entries.all_distinct(entry => entry.id) and 0 <= count <= limit
  require (count == 0 or can_pin(count, entries, shape)) and not can_pin(count + 1, entries, shape)
  claim most_pins(limit, entries, shape) == count and not can_pin(limit + 1, entries, shape)
  decreases limit

  if limit > count {
    no_more_fit(count, limit - 1, entries, shape)
    if can_pin(limit + 1, entries, shape) { one_pin_fewer_fits(limit, entries, shape) }
  }
}

// The pins are shown, and so is the pile's front, since they left room for it.
proof fn front_is_shown(entries: [Entry], shape: Shape) {
  spec pins = pins_of(entries, shape)
  spec shown = shown_of(entries, shape)

  claim pins.size <= shown.size and shown[..pins.size] == pins
  claim shown.get(pins.size) == front_beside(pins, entries)

  prove pins.size == 0 or can_pin(pins.size, entries, shape)
}

// Only live entries are shown, once each. The first in line always is, as a pin or as the front.
proof fn shown_are_live(entries: [Entry], shape: Shape) {
  require entries.all_distinct(entry => entry.id)

  spec shown = shown_of(entries, shape)

  claim shown.all_distinct(entry => entry.id) and every entry in shown { entries.has(entry) }
  claim entries.is_empty() or is_among(entries[0], shown)

  front_is_shown(entries, shape)
  pins = pins_of(entries, shape)
  outward = pins + pile_beside(pins, entries)
  prove pins.all_distinct(entry => entry.id) and every pin in pins { entries.has(pin) }
  prove outward.all_distinct(entry => entry.id)
}

// A walk along the line that skips the pins meets the pile's entries in their order.
proof fn is_next_in_pile(pins: [Entry], entries: [Entry], at: Int) {
  require 0 <= at < entries.size and not is_among(entries[at], pins)
  claim pile_beside(pins, entries).get(pile_beside(pins, entries[..at]).size) == entries[at]
}

// The room ends at the first place that has none.
proof fn room_ends_at(outward: [Entry], pinned: Int, shape: Shape, from: Int, end: Int) {
  require from <= end and not has_room(outward, pinned, shape, end)
  require every i in from..end { has_room(outward, pinned, shape, i) }
  claim end_of_room(outward, pinned, shape, from) == end
  decreases end - from

  if from < end { room_ends_at(outward, pinned, shape, from + 1, end) }
}

// Slots that are laid outward until there's no more room make a fresh fan.
proof fn fills_the_room(slots: [Slot], entries: [Entry], shape: Shape) {
  spec pins = pins_of(entries, shape)
  spec outward = pins + pile_beside(pins, entries)

  require entries.all_distinct(entry => entry.id) and pins.size <= slots.size <= outward.size
  require every i, slot in slots {
    is_whole(slot, outward[i]) and slot.offset == fan_offset(outward[..i], shape)
  }

  require every i in pins.size..slots.size { has_room(outward, pins.size, shape, i) }
  require not has_room(outward, pins.size, shape, slots.size)
  require are_apart(slots) and Pixels.of(reach_over(slots, 0)) is not none

  claim is_fresh_fan(slots, entries, shape)

  room_ends_at(outward, pins.size, shape, pins.size, slots.size)
  prove shown_of(entries, shape) == outward[..slots.size]
  prove are_spread(slots, shown_of(entries, shape), shape)
  front_is_shown(entries, shape)
  shown_are_live(entries, shape)
}
