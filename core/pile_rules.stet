// Where each notice of a pile belongs, as the claims of Pile.arrange and of a Stack state it.

part of pile

// Whether the pointer is within the pile's width, and less than that far from its edge.
spec fn is_within(pointer: Point?, shape: Shape, reach: Int) -> Bool {
  pointer is some(point) and 0 <= point.x < shape.width and 0 <= point.y < reach
}

// Whether the pointer is still on the earlier pile's fan, and that still has a notice to show.
pub spec fn Pile.holds_open(self, before: Pile, entries: [Entry]) -> Bool {
  before.reach is some(reach)
    and is_within(@pointer, @shape, reach)
    and before.slots.any(slot => entries.any(entry => entry.id == slot.id))
}

// Where the notice that follows these starts, in a fan that has just opened.
spec fn fan_offset(ahead: [Entry], shape: Shape) -> Int {
  ahead.sum(entry => entry.notice.height + shape.gap)
}

// Whether the shape has room for the entry at that place in line. It always has for the first.
spec fn has_room(entries: [Entry], shape: Shape, at: Int) -> Bool {
  0 <= at < min(entries.size, shape.max_shown)
    and (at == 0
      or fan_offset(entries[..at], shape) + entries[at].notice.height <= shape.max_height)
}

// The slots are for the entries that come before the first one that there's no room for.
spec fn are_chosen(slots: [Slot], entries: [Entry], shape: Shape) -> Bool {
  not has_room(entries, shape, slots.size)
    and every i, slot in slots { has_room(entries, shape, i) and slot.id == entries[i].id }
}

// Each slot shows all of its entry, a gap beyond the one before.
spec fn are_spread(slots: [Slot], entries: [Entry], shape: Shape) -> Bool {
  slots.size <= entries.size and every i, slot in slots {
    slot.offset == fan_offset(entries[..i], shape)
      and slot.height == entries[i].notice.height
      and slot.buttons == entries[i].notice.buttons
  }
}

// Each slot but the first shows a blank strip beyond the one before.
spec fn are_piled(slots: [Slot], entries: [Entry], shape: Shape) -> Bool {
  slots.size <= entries.size and every i in 1..slots.size {
    slots[i].offset == slots[i - 1].offset + min(shape.peek, entries[i].notice.height)
      and slots[i].height == entries[0].notice.height
      and slots[i].buttons.is_empty()
  }
}

// How a pile that wasn't held open looks, whether it's closed or has just fanned out.
pub spec fn Pile.is_laid_afresh(self, entries: [Entry]) -> Bool {
  opaque
  are_chosen(@slots, entries, @shape)
    and if @reach is some(reach) {
      are_spread(@slots, entries, @shape)
        and @slots.last() is some(last)
        and reach == last.offset + last.height
    } else {
      are_piled(@slots, entries, @shape)
    }
}

// The same as are_piled, in terms of the fan that the pile would open into.
spec fn are_tucked(slots: [Slot], spread: [Slot], peek: Int) -> Bool {
  slots.size <= spread.size and every i in 1..slots.size {
    slots[i].id == spread[i].id
      and slots[i].offset == slots[i - 1].offset + min(peek, spread[i].height)
      and slots[i].height == spread[0].height
      and slots[i].buttons.is_empty()
  }
}
