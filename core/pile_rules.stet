// Where each notice of a pile belongs, as the claims of Pile.arrange and of a Stack state it.

part of pile

// Whether the pointer is within the pile's width, and less than that far from its edge.
spec fn is_within(pointer: Point?, shape: Shape, reach: Int) -> Bool {
  pointer is some(point) and 0 <= point.x < shape.width and 0 <= point.y < reach
}

// Whether the pointer is still on the earlier pile's fan, and that hasn't been empty for 500 ms.
spec fn Pile.stays_on(self, before: Pile, now: MonotonicTime) -> Bool {
  before.reach is some(reach)
    and is_within(@pointer, @shape, reach)
    and if before.emptied_at is some(time) { now - time < 500ms }
}

// Whether all that this pile shows have ended, and its fan has no place for the first in line.
spec fn Pile.has_to_start_again(self, entries: [Entry], shape: Shape, point: Point) -> Bool {
  not @slots.any(slot => entries.any(entry => entry.id == slot.id))
    and entries.first() is some(first)
    and not has_place([], first.notice.height, shape, point)
}

// How far what's drawn extends, or the fan if that's open.
spec fn Pile.extent(self) -> Int { @reach else reach_over(@slots, 0) }

// Whether the pointer has come onto the earlier pile, which was closed.
pub spec fn Pile.comes_onto(self, before: Pile) -> Bool {
  before.reach is none
    and is_within(@pointer, before.shape, before.extent())
    and is_within(@pointer, @shape, before.extent())
}

// Whether a notice that's drawn whole is still live, and wouldn't be whole in that slot if the pile
// were laid afresh.
spec fn Pile.has_one_to_move(self, entries: [Entry], shape: Shape) -> Bool {
  opaque
  whole = shown_of(entries, shape).first_items(pins_of(entries, shape).size + 1)
  any slot in @uncovered() {
    entries.any(entry => entry.id == slot.id) and not any i in 0..whole.size {
      is_whole(slot, whole[i]) and slot.offset == fan_offset(whole[..i], shape)
    }
  }
}

// Whether the earlier pile's fan carries on as this one, or the earlier pile is held as it was
// drawn.
pub spec fn Pile.holds_open(self, before: Pile, now: MonotonicTime, entries: [Entry]) -> Bool {
  if @comes_onto(before) { return before.has_one_to_move(entries, @shape) }
  @stays_on(before, now)
    and @pointer is some(point)
    and not before.has_to_start_again(entries, @shape, point)
}

// Each live notice that was drawn whole still is, in the same box and with the same buttons.
pub spec fn Pile.keeps_whole(self, before: Pile, entries: [Entry]) -> Bool {
  every slot in before.uncovered() {
    if entries.any(entry => entry.id == slot.id) { @uncovered().has(slot) }
  }
}

// Each notice that fits its box has its latest buttons, unless it's covered or under the pointer.
pub spec fn Pile.has_latest_buttons(self, entries: [Entry]) -> Bool {
  opaque
  every slot in @uncovered() {
    every entry in entries {
      if entry.id == slot.id and entry.notice.height <= slot.height {
        slot.buttons == entry.notice.buttons or is_under(@pointer, @shape, slot)
      }
    }
  }
}

// While the pointer stays on a fan, no live notice's box moves or is resized. One that's taller
// than its box keeps its buttons too.
pub spec fn Pile.keeps_boxes(self, before: Pile, now: MonotonicTime, entries: [Entry]) -> Bool {
  opaque
  if @stays_on(before, now) {
    every slot in before.slots {
      if entries.first_where(entry => entry.id == slot.id) is some(latest) {
        any later in @slots {
          later == Slot { ..slot, buttons: later.buttons }
            and if latest.notice.height > slot.height { later.buttons == slot.buttons }
        }
      }
    }
  }
}

// An empty fan's time runs from the call that emptied it.
pub spec fn Pile.dates_emptying(self, before: Pile, now: MonotonicTime) -> Bool {
  if @emptied_at is some(time) {
    if before.slots.is_empty() { before.emptied_at == time } else { time == now }
  }
}

// While the pointer stays on a fan, no new notice appears under it, unless the pile has to start
// again.
pub spec fn Pile.spares_pointer(self, before: Pile, now: MonotonicTime, entries: [Entry]) -> Bool {
  if @stays_on(before, now) and @pointer is some(point) {
    every slot in @slots {
      if is_under(point, @shape, slot) and not before.slots.has(slot) {
        before.has_to_start_again(entries, @shape, point)
      }
    }
  }
}

// Where the notice that follows these starts, in a fan that has just opened.
spec fn fan_offset(ahead: [Entry], shape: Shape) -> Int {
  ahead.sum(entry => entry.notice.height + shape.gap)
}

// Each slot shows all of its entry, a gap beyond the one before.
spec fn are_spread(slots: [Slot], shown: [Entry], shape: Shape) -> Bool {
  slots.size == shown.size and every i, slot in slots {
    is_whole(slot, shown[i]) and slot.offset == fan_offset(shown[..i], shape)
  }
}

// The slots of a fan that has just opened, with all that laying a pile out needs to know of them.
spec fn is_fresh_fan(slots: [Slot], entries: [Entry], shape: Shape) -> Bool {
  pinned = pins_of(entries, shape).size
  are_spread(slots, shown_of(entries, shape), shape)
    and pinned <= slots.size
    and are_pins_and_front(slots.first_items(pinned + 1), entries, shape)
    and are_apart(slots)
    and Pixels.of(reach_over(slots, 0)) is not none
    and slots.all_distinct(slot => slot.id)
    and slots.is_empty() == entries.is_empty()
    and every slot in slots { entries.any(entry => entry.id == slot.id) }
}

// Each slot beyond the pile's front shows a blank strip beyond the one before.
spec fn are_piled(slots: [Slot], shown: [Entry], pinned: Size, shape: Shape) -> Bool {
  slots.size == shown.size and every i in pinned + 1..slots.size {
    slots[i].id == shown[i].id
      and slots[i].offset == slots[i - 1].offset + min(shape.peek, shown[i].notice.height)
      and slots[i].height == shown[pinned].notice.height
      and slots[i].buttons.is_empty()
  }
}

// How far the pins and a closed pile of these entries extend.
spec fn closed_reach(shown: [Entry], pinned: Int, shape: Shape) -> Int {
  last_whole = min(pinned, shown.size - 1)
  if last_whole < 0 { return 0 }
  fan_offset(shown[..last_whole], shape)
    + shown[last_whole].notice.height
    + shown[last_whole + 1..].sum(entry => min(shape.peek, entry.notice.height))
}

// How a pile that wasn't held open looks, whether it's closed or has just fanned out.
pub spec fn Pile.is_laid_afresh(self, entries: [Entry]) -> Bool {
  opaque
  shown = shown_of(entries, @shape)
  (@reach is not none)
      == is_within(@pointer, @shape, closed_reach(shown, pins_of(entries, @shape).size, @shape))
    and if @reach is some(reach) {
      are_spread(@slots, shown, @shape)
        and @slots.last() is some(last)
        and reach == last.offset + last.height
    } else {
      are_piled(@slots, shown, @pinned, @shape)
    }
}

// The same as are_piled, in terms of the fan that the pile would open into.
spec fn are_tucked(slots: [Slot], spread: [Slot], pinned: Size, peek: Int) -> Bool {
  slots.size <= spread.size and every i in pinned + 1..slots.size {
    slots[i].id == spread[i].id
      and slots[i].offset == slots[i - 1].offset + min(peek, spread[i].height)
      and slots[i].height == spread[pinned].height
      and slots[i].buttons.is_empty()
  }
}

// A slot of an open fan, with its notice's latest buttons if that fits and isn't under the pointer.
spec fn refreshed(slot: Slot, entries: [Entry], shape: Shape, pointer: Point?) -> Slot {
  latest = entries.first_where(entry => entry.id == slot.id) else return slot
  if latest.notice.height > slot.height or is_under(pointer, shape, slot) { return slot }
  Slot { ..slot, buttons: latest.notice.buttons }
}

// What's left of these slots in a fan that's held open, before any others join it.
spec fn kept_of(slots: [Slot], entries: [Entry], shape: Shape, point: Point) -> [Slot] {
  opaque
  slots
    .filter(slot => entries.any(entry => entry.id == slot.id))
    .map(slot => refreshed(slot, entries, shape, point))
}

// How a fan that was held open looks: its live notices are as they were, but for new buttons, and
// any others have joined them.
pub spec fn Pile.extends(self, before: Pile, entries: [Entry]) -> Bool {
  opaque
  point = @pointer else return false
  kept = kept_of(before.uncovered(), entries, @shape, point)
  @reach is some(to)
    and to == reach_over(@slots, before.extent())
    and have_joined(kept, @slots, before.extent(), chosen_of(entries, @shape), @shape, point)
}

// Only those that would be shown if the fan were closed have joined it, and as many as could.
spec fn have_joined(
  kept: [Slot],
  slots: [Slot],
  reach: Int,
  chosen: [Entry],
  shape: Shape,
  point: Point,
) -> Bool {
  opaque
  only_adds(kept, slots, chosen)
    and are_placed(kept, slots, reach, chosen, shape, point)
    and nobody_jumps(kept, slots, chosen)
    and nobody_is_left_out(slots, chosen, shape, point)
}

spec fn is_shown(slots: [Slot], entry: Entry) -> Bool { slots.any(slot => slot.id == entry.id) }

// The entries that have one of these slots, in the order of the line.
spec fn entries_in(slots: [Slot], entries: [Entry]) -> [Entry] {
  opaque
  entries.filter(entry => is_shown(slots, entry))
}

// How far a fan of that reach extends once it has grown to cover the slots.
spec fn reach_over(slots: [Slot], reach: Int) -> Int {
  if slots.last() is some(last) { max(reach, last.offset + last.height) } else { reach }
}

// The kept slots are all still there, and each of the others shows the whole of an entry.
spec fn only_adds(kept: [Slot], slots: [Slot], entries: [Entry]) -> Bool {
  (every slot in kept { slots.has(slot) }) and every slot in slots {
    kept.has(slot) or entries.any(entry => is_whole(slot, entry))
  }
}

spec fn is_whole(slot: Slot, entry: Entry) -> Bool {
  slot.id == entry.id
    and slot.height == entry.notice.height
    and slot.buttons == entry.notice.buttons
}

// The entries that were let in took their places one by one, in the order of the line.
spec fn are_placed(
  kept: [Slot],
  slots: [Slot],
  reach: Int,
  entries: [Entry],
  shape: Shape,
  point: Point,
) -> Bool {
  every i, entry in entries {
    every slot in slots {
      if slot.id == entry.id and not kept.has(slot) {
        is_best_place(slot, already_there(kept, slots, entries[..i]), reach, shape, point)
      }
    }
  }
}

// The slots that an entry finds in the fan when it joins behind those ahead of it.
spec fn already_there(kept: [Slot], slots: [Slot], ahead: [Entry]) -> [Slot] {
  opaque
  slots.filter(slot => kept.has(slot) or ahead.any(entry => entry.id == slot.id))
}

// The slot is at the fan's far end if it fits there, and otherwise as near the edge as it can be.
spec fn is_best_place(slot: Slot, others: [Slot], reach: Int, shape: Shape, point: Point) -> Bool {
  opaque
  far_offset = reach_over(others, reach) + shape.gap
  if far_offset + slot.height <= shape.max_height {
    slot.offset == far_offset
  } else {
    is_nearest_place(slot, others, shape, point)
  }
}

spec fn is_nearest_place(slot: Slot, others: [Slot], shape: Shape, point: Point) -> Bool {
  is_place(slot.offset, others, slot.height, shape, point)
    and every nearer in 0..slot.offset { not is_place(nearer, others, slot.height, shape, point) }
}

// An entry has been let in only if all those ahead of it in line are shown.
spec fn nobody_jumps(kept: [Slot], slots: [Slot], entries: [Entry]) -> Bool {
  every j, entry in entries {
    if is_shown(slots, entry) and not is_shown(kept, entry) {
      every i in 0..j { is_shown(slots, entries[i]) }
    }
  }
}

// The fan has no place for the first of the chosen that's waiting.
spec fn nobody_is_left_out(slots: [Slot], chosen: [Entry], shape: Shape, point: Point) -> Bool {
  first = chosen.find_where(entry => not is_shown(slots, entry)) else return true
  not has_place(slots, chosen[first].notice.height, shape, point)
}

spec fn has_place(slots: [Slot], height: Int, shape: Shape, point: Point) -> Bool {
  any offset in 0..shape.max_height { is_place(offset, slots, height, shape, point) }
}

// Whether a box there is within the shape, and a gap clear of the pointer and of each slot.
spec fn is_place(offset: Int, slots: [Slot], height: Int, shape: Shape, point: Point) -> Bool {
  0 <= offset
    and offset + height <= shape.max_height
    and is_clear(offset, height, point.y, 1, shape)
    and every slot in slots { is_clear(offset, height, slot.offset, slot.height, shape) }
}

// Whether two boxes are at least a gap apart.
spec fn is_clear(offset: Int, height: Int, other: Int, other_height: Int, shape: Shape) -> Bool {
  offset + height + shape.gap <= other or other + other_height + shape.gap <= offset
}

// Just the live slots are kept, each in its own box, so they're still apart and reach no further.
proof fn kept_stay_put(slots: [Slot], entries: [Entry], shape: Shape, point: Point) {
  require slots.all_distinct(slot => slot.id) and are_apart(slots)

  spec kept = kept_of(slots, entries, shape, point)

  claim kept.all_distinct(slot => slot.id) and are_apart(kept)
  claim reach_over(kept, 0) <= reach_over(slots, 0)
  claim every slot in slots {
    if entries.any(entry => entry.id == slot.id) {
      kept.has(refreshed(slot, entries, shape, point))
    }
  }

  claim every later in kept {
    entries.any(entry => entry.id == later.id)
      and slots.any(slot => later == refreshed(slot, entries, shape, point))
  }
}

// The entry at `at` finds all the slots so far, and its own is no concern of those ahead of it.
proof fn joins_last(
  kept: [Slot],
  slots: [Slot],
  entries: [Entry],
  at: Int,
  slot: Slot,
  index: Int,
) {
  require 0 <= at < entries.size and 0 <= index <= slots.size
  require only_adds(kept, slots, entries[..at]) and not kept.has(slot)
  require every k in 0..at { entries[k].id != slot.id }

  spec joined = slots[..index] + [slot] + slots[index..]

  claim already_there(kept, joined, entries[..at]) == slots
  claim every k in 0..at {
    already_there(kept, joined, entries[..k]) == already_there(kept, slots, entries[..k])
  }

  prove already_there(kept, slots, entries[..at]) == slots
}
