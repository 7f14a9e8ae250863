// The terms for claims about which notices are pinned and shown, and how a fresh fan lays them out.

part of pile

spec fn lasting(entries: [Entry]) -> [Entry] { entries.filter(entry => not entry.notice.expires()) }

pub spec fn is_among(entry: Entry, others: [Entry]) -> Bool {
  others.any(other => other.id == entry.id)
}

spec fn pile_beside(pins: [Entry], entries: [Entry]) -> [Entry] {
  entries.filter(entry => not is_among(entry, pins))
}

// The first in line that isn't one of these pins.
pub spec fn front_beside(pins: [Entry], entries: [Entry]) -> Entry? {
  entries.first_where(entry => not is_among(entry, pins))
}

// Whether the setting allows that many pins, and they fit with what would then be the pile's front.
spec fn can_pin(count: Int, entries: [Entry], shape: Shape) -> Bool {
  opaque
  if not (0 < count <= min(shape.max_pinned, lasting(entries).size)) { return false }
  pins = lasting(entries)[..count]
  if front_beside(pins, entries) is some(front) {
    fan_offset(pins, shape) + front.notice.height <= shape.max_height
  } else {
    fan_offset(pins, shape) - shape.gap <= shape.max_height
  }
}

// The most that can be pinned, up to a limit.
spec fn most_pins(limit: Int, entries: [Entry], shape: Shape) -> Int {
  claim 0 <= result <= max(limit, 0) and (result == 0 or can_pin(result, entries, shape))

  if limit <= 0 { return 0 }
  if can_pin(limit, entries, shape) { limit } else { most_pins(limit - 1, entries, shape) }
}

pub spec fn pins_of(entries: [Entry], shape: Shape) -> [Entry] {
  opaque

  // A pin never counts down, so one that was meant to expire would stay for ever.
  claim result.size <= shape.max_pinned and every pin in result { not pin.notice.expires() }

  lasting(entries)[..most_pins(lasting(entries).size, entries, shape)]
}

// Whether the shape has room for the entry at that place from the edge. It always has for the
// first.
spec fn has_room(outward: [Entry], pinned: Int, shape: Shape, at: Int) -> Bool {
  0 <= at < min(outward.size, pinned + shape.max_shown)
    and (at == 0
      or fan_offset(outward[..at], shape) + outward[at].notice.height <= shape.max_height)
}

// The first place, from this one on, that the shape has no room for.
spec fn end_of_room(outward: [Entry], pinned: Int, shape: Shape, at: Int) -> Int {
  claim at <= result <= max(at, outward.size)
  decreases outward.size - at

  if has_room(outward, pinned, shape, at) {
    end_of_room(outward, pinned, shape, at + 1)
  } else {
    at
  }
}

// The entries that are shown when no fan is held open, from the edge outward: the pins, and then
// the pile up to the first that there's no room for.
spec fn shown_of(entries: [Entry], shape: Shape) -> [Entry] {
  opaque
  pins = pins_of(entries, shape)
  outward = pins + pile_beside(pins, entries)
  outward[..end_of_room(outward, pins.size, shape, pins.size)]
}

// The same entries, in the order of the line.
spec fn chosen_of(entries: [Entry], shape: Shape) -> [Entry] {
  opaque
  shown = shown_of(entries, shape)
  entries.filter(entry => is_among(entry, shown))
}

// Whether these are the slots of the pins and of the pile's front, each whole and a gap apart.
spec fn are_pins_and_front(slots: [Slot], entries: [Entry], shape: Shape) -> Bool {
  opaque
  pins = pins_of(entries, shape)
  pins.size <= slots.size
    and are_spread(slots[..pins.size], pins, shape)
    and if front_beside(pins, entries) is some(front) {
      slots.size == pins.size + 1
        and is_whole(slots[pins.size], front)
        and slots[pins.size].offset == fan_offset(pins, shape)
    } else {
      slots.size == pins.size
    }
}

// Where the notice that follows these starts, in a fan that has just opened.
spec fn fan_offset(ahead: [Entry], shape: Shape) -> Int {
  ahead.sum(entry => entry.notice.height + shape.gap)
}

// Each slot shows all of its entry, a gap beyond the one before.
spec fn are_spread(slots: [Slot], shown: [Entry], shape: Shape) -> Bool {
  slots.size == shown.size and every i, slot in slots {
    is_whole(slot, shown[i]) and slot.offset == fan_offset(shown[..i], shape)
  }
}

// The slots of a fan that has just opened, with all that laying a pile out needs to know of them.
spec fn is_fresh_fan(slots: [Slot], entries: [Entry], shape: Shape) -> Bool {
  pinned = pins_of(entries, shape).size
  are_spread(slots, shown_of(entries, shape), shape)
    and pinned <= slots.size
    and are_pins_and_front(slots.first_items(pinned + 1), entries, shape)
    and are_apart(slots)
    and Pixels.of(reach_over(slots, 0)) is not none
    and slots.all_distinct(slot => slot.id)
    and slots.is_empty() == entries.is_empty()
    and every slot in slots { slot.is_live(entries) }
}
