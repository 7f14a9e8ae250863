// The terms for claims about what an open fan keeps, and where other notices join it.

part of pile

// A slot of an open fan, with its notice's latest buttons if that fits and isn't under the pointer.
spec fn refreshed(slot: Slot, entries: [Entry], shape: Shape, pointer: Point?) -> Slot {
  latest = entries.first_where(entry => entry.id == slot.id) else return slot
  if latest.notice.height > slot.height or is_under(pointer, shape, slot) { return slot }
  Slot { ..slot, buttons: latest.notice.buttons }
}

// What's left of these slots in a fan that's held open, before any others join it.
spec fn kept_of(slots: [Slot], entries: [Entry], shape: Shape, point: Point) -> [Slot] {
  opaque
  slots.filter(slot => slot.is_live(entries)).map(slot => refreshed(slot, entries, shape, point))
}

// Only those that would be shown if the fan were closed have joined it, and as many as could.
spec fn have_joined(
  kept: [Slot],
  slots: [Slot],
  reach: Int,
  chosen: [Entry],
  shape: Shape,
  point: Point,
) -> Bool {
  opaque
  only_adds(kept, slots, chosen)
    and are_placed(kept, slots, reach, chosen, shape, point)
    and nobody_jumps(kept, slots, chosen)
    and nobody_is_left_out(slots, chosen, shape, point)
}

// The entries that have one of these slots, in the order of the line.
spec fn entries_in(slots: [Slot], entries: [Entry]) -> [Entry] {
  opaque
  entries.filter(entry => is_shown(slots, entry))
}

// The kept slots are all still there, and each of the others shows the whole of an entry.
spec fn only_adds(kept: [Slot], slots: [Slot], entries: [Entry]) -> Bool {
  (every slot in kept { slots.has(slot) }) and every slot in slots {
    kept.has(slot) or entries.any(entry => is_whole(slot, entry))
  }
}

// The entries that were let in took their places one by one, in the order of the line.
spec fn are_placed(
  kept: [Slot],
  slots: [Slot],
  reach: Int,
  entries: [Entry],
  shape: Shape,
  point: Point,
) -> Bool {
  every i, entry in entries {
    every slot in slots {
      if slot.id == entry.id and not kept.has(slot) {
        is_best_place(slot, already_there(kept, slots, entries[..i]), reach, shape, point)
      }
    }
  }
}

// The slots that an entry finds in the fan when it joins behind those ahead of it.
spec fn already_there(kept: [Slot], slots: [Slot], ahead: [Entry]) -> [Slot] {
  opaque
  slots.filter(slot => kept.has(slot) or ahead.any(entry => entry.id == slot.id))
}

// The slot is at the fan's far end if it fits there, and otherwise as near the edge as it can be.
spec fn is_best_place(slot: Slot, others: [Slot], reach: Int, shape: Shape, point: Point) -> Bool {
  opaque
  far_offset = reach_over(others, reach) + shape.gap
  if far_offset + slot.height <= shape.max_height {
    slot.offset == far_offset
  } else {
    is_nearest_place(slot, others, shape, point)
  }
}

spec fn is_nearest_place(slot: Slot, others: [Slot], shape: Shape, point: Point) -> Bool {
  is_place(slot.offset, others, slot.height, shape, point)
    and every nearer in 0..slot.offset { not is_place(nearer, others, slot.height, shape, point) }
}

// An entry has been let in only if all those ahead of it in line are shown.
spec fn nobody_jumps(kept: [Slot], slots: [Slot], entries: [Entry]) -> Bool {
  every j, entry in entries {
    if is_shown(slots, entry) and not is_shown(kept, entry) {
      every i in 0..j { is_shown(slots, entries[i]) }
    }
  }
}

// The fan has no place for the first of the chosen that's waiting.
spec fn nobody_is_left_out(slots: [Slot], chosen: [Entry], shape: Shape, point: Point) -> Bool {
  first = chosen.find_where(entry => not is_shown(slots, entry)) else return true
  not has_place(slots, chosen[first].notice.height, shape, point)
}

spec fn has_place(slots: [Slot], height: Int, shape: Shape, point: Point) -> Bool {
  any offset in 0..shape.max_height { is_place(offset, slots, height, shape, point) }
}

// Whether a box there is within the shape, and a gap clear of the pointer and of each slot.
spec fn is_place(offset: Int, slots: [Slot], height: Int, shape: Shape, point: Point) -> Bool {
  0 <= offset
    and offset + height <= shape.max_height
    and is_clear(offset, height, point.y, 1, shape)
    and every slot in slots { is_clear(offset, height, slot.offset, slot.height, shape) }
}

// Whether two boxes are at least a gap apart.
spec fn is_clear(offset: Int, height: Int, other: Int, other_height: Int, shape: Shape) -> Bool {
  offset + height + shape.gap <= other or other + other_height + shape.gap <= offset
}
