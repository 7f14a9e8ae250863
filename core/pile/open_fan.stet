// Brings the slots of a fan up to date while the pointer holds it open, without moving any.

part of pile

// Drops an open fan's slots whose notices have ended. The others get their latest buttons, unless
// those would be clipped, or the pointer is on the slot, where Cancel mustn't turn into Delete. One
// pass does both, since searching a long line takes most of the time.
fn refresh(edit slots: List<Slot>, entries: [Entry], shape: Shape, point: Point) {
  claim slots == kept_of(old slots, entries, shape, point)

  var kept = 0
  for at in 0..slots.size {
    // Those that are kept so far come first, and the slots still to come are as they were.
    invariant slots.size == (old slots).size and 0 <= kept <= at
    invariant slots[..kept] == kept_of((old slots)[..at], entries, shape, point)
    invariant every i in at..slots.size { slots[i] == (old slots)[i] }

    edit slot = slots[at]
    latest = entries.first_where(entry => entry.id == slot.id) else continue
    if latest.notice.height <= slot.height
        and not is_over(point, shape, slot.offset, slot.end())
        and latest.notice.buttons != slot.buttons {
      slot.buttons = latest.notice.buttons
    }

    slots.swap(kept, at)
    kept += 1
  }

  slots.truncate(kept)
}

// Lets the notices that a fresh fan would show join an open one, in the order of the line and while
// there's room, and returns its new reach. This may go past max_shown, or a pointer that was left
// on a full pile would keep urgent news away.
fn take_in(
  edit slots: List<Slot>,
  reach: Pixels,
  spread: [Slot],
  pinned: Size,
  entries: [Entry],
  shape: Shape,
  point: Point,
) -> Pixels {
  spec chosen = chosen_of(entries, shape)

  proved require is_fresh_fan(spread, entries, shape) and pinned == pins_of(entries, shape).size
  proved require entries.all_distinct(entry => entry.id) and slots.all_distinct(slot => slot.id)
  proved require are_apart(slots) and far_end(slots) <= reach and 0 <= point.y < reach
  claim slots.all_distinct(slot => slot.id) and are_apart(slots)
  claim result == reach_over(slots, reach) and only_adds(old slots, slots, entries)
  claim have_joined(old slots, slots, reach, chosen, shape, point)
  claim every slot in slots { (old slots).has(slot) or not is_under(point, shape, slot) }
  claim if (old slots).is_empty() and entries.first() is some(first) {
    slots.is_empty() == not has_place([], first.notice.height, shape, point)
  }

  proof shown_are_live(entries, shape)
  proof chosen_are_spread(spread, entries, shape)

  // Most calls bring nobody new, and needn't search the line.
  if spread.all(wanted => slots.any(slot => slot.id == wanted.id)) { return reach }

  // With no pins they're simply the first in line, so there's no need to search the rest.
  searched = if pinned == 0 { entries[..spread.size] } else { entries }
  proof {
    if pinned == 0 { chosen_without_pins(spread, entries, shape) }
  }

  prove entries_in(spread, searched) == chosen
  prove chosen.first() == entries.first()
  prove chosen.all_distinct(entry => entry.id)

  var end = reach
  for at, entry in searched {
    // How many of the chosen are ahead of this entry.
    spec ahead = entries_in(spread, searched[..at]).size

    invariant 0 <= ahead <= chosen.size
    invariant slots.all_distinct(slot => slot.id) and are_apart(slots)
    invariant end == reach_over(slots, reach)

    // Those are all shown, and each that had no slot got its best place.
    invariant only_adds(old slots, slots, chosen[..ahead])
    invariant every k in 0..ahead { is_shown(slots, chosen[k]) }
    invariant are_placed(old slots, slots, reach, chosen, shape, point)

    // None of those places is under the pointer.
    invariant every slot in slots { (old slots).has(slot) or not is_under(point, shape, slot) }

    // The first to join an empty fan is the first in line.
    invariant if (old slots).is_empty() and not slots.is_empty() {
      has_place([], chosen[0].notice.height, shape, point)
    }

    // The others are skipped, and not filtered out, since a copy would take all the merged ids too.
    proof is_next_chosen(spread, searched, at)
    if not spread.any(slot => slot.id == entry.id) { continue }
    if slots.any(slot => slot.id == entry.id) { continue }
    slot = slot_after(end, entry, shape) else slot_in_hole(slots, entry, shape, point) else break
    end = max(end, slot.end())
    index = slots.find_where(other => other.offset > slot.offset) else slots.size

    // This is the entry's best place, and it leaves those of the entries ahead as they were.
    prove is_place(slot.offset, [], entry.notice.height, shape, point)
    prove is_best_place(slot, slots, reach, shape, point)
    proof joins_last(old slots, slots, chosen, ahead, slot, index)

    slots.insert(index, slot)
  }

  prove nobody_is_left_out(slots, chosen, shape, point)
  end
}

// Returns the slot nearest the edge that's a gap clear of the others and of the pointer, or none if
// there's no room for one.
fn slot_in_hole(slots: [Slot], entry: Entry, shape: Shape, point: Point) -> Slot? {
  proved require are_apart(slots) and Pixels.of(point.y) is not none
  claim if result is some(slot) {
    is_whole(slot, entry) and is_nearest_place(slot, slots, shape, point)
  } else {
    not has_place(slots, entry.notice.height, shape, point)
  }

  height = entry.notice.height
  var offset = clear_of(0, height, point.y, 1, shape)
  for at, slot in slots {
    // This offset is clear of the pointer and of the slots so far.
    invariant is_clear(offset, height, point.y, 1, shape) and every k in 0..at {
      is_clear(offset, height, slots[k].offset, slots[k].height, shape)
    }

    // No place has been passed over.
    invariant every nearer in 0..offset { not is_place(nearer, slots, height, shape, point) }

    offset = clear_of(offset, height, slot.offset, slot.height, shape)
    offset = clear_of(offset, height, point.y, 1, shape)
  }

  if offset + height <= shape.max_height { slot_at(offset, entry) } else { none }
}

// Returns the first offset, from this one on, at which a box is a gap clear of the other box.
fn clear_of(
  offset: Size,
  height: Extent,
  other: Pixels,
  other_height: Extent,
  shape: Shape,
) -> Size {
  if offset + height + shape.gap <= other { return offset }
  max(offset, other + other_height + shape.gap)
}
