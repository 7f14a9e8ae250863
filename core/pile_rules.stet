// Where each notice of a pile belongs, as the claims of Pile.arrange and of a Stack state it.

part of pile

// Whether the pointer is within the pile's width, and less than that far from its edge.
spec fn is_within(pointer: Point?, shape: Shape, reach: Int) -> Bool {
  pointer is some(point) and 0 <= point.x < shape.width and 0 <= point.y < reach
}

// Whether the pointer is still on the earlier pile's fan, and that still has a notice to show.
pub spec fn Pile.holds_open(self, before: Pile, entries: [Entry]) -> Bool {
  before.reach is some(reach)
    and is_within(@pointer, @shape, reach)
    and before.slots.any(slot => entries.any(entry => entry.id == slot.id))
}

// Where the notice that follows these starts, in a fan that has just opened.
spec fn fan_offset(ahead: [Entry], shape: Shape) -> Int {
  ahead.sum(entry => entry.notice.height + shape.gap)
}

// Whether the shape has room for the entry at that place in line. It always has for the first.
spec fn has_room(entries: [Entry], shape: Shape, at: Int) -> Bool {
  0 <= at < min(entries.size, shape.max_shown)
    and (at == 0
      or fan_offset(entries[..at], shape) + entries[at].notice.height <= shape.max_height)
}

// The slots are for the entries that come before the first one that there's no room for.
spec fn are_chosen(slots: [Slot], entries: [Entry], shape: Shape) -> Bool {
  not has_room(entries, shape, slots.size)
    and every i, slot in slots { has_room(entries, shape, i) and slot.id == entries[i].id }
}

// Each slot shows all of its entry, a gap beyond the one before.
spec fn are_spread(slots: [Slot], entries: [Entry], shape: Shape) -> Bool {
  slots.size <= entries.size and every i, slot in slots {
    slot.offset == fan_offset(entries[..i], shape)
      and slot.height == entries[i].notice.height
      and slot.buttons == entries[i].notice.buttons
  }
}

// Each slot but the first shows a blank strip beyond the one before.
spec fn are_piled(slots: [Slot], entries: [Entry], shape: Shape) -> Bool {
  slots.size <= entries.size and every i in 1..slots.size {
    slots[i].offset == slots[i - 1].offset + min(shape.peek, entries[i].notice.height)
      and slots[i].height == entries[0].notice.height
      and slots[i].buttons.is_empty()
  }
}

// How far a closed pile of these entries extends.
spec fn closed_reach(shown: [Entry], shape: Shape) -> Int {
  front = shown.first() else return 0
  front.notice.height + shown[1..].sum(entry => min(shape.peek, entry.notice.height))
}

// How a pile that wasn't held open looks, whether it's closed or has just fanned out.
pub spec fn Pile.is_laid_afresh(self, entries: [Entry]) -> Bool {
  opaque
  are_chosen(@slots, entries, @shape)
    and (@reach is not none)
      == is_within(@pointer, @shape, closed_reach(entries[..@slots.size], @shape))
    and if @reach is some(reach) {
      are_spread(@slots, entries, @shape)
        and @slots.last() is some(last)
        and reach == last.offset + last.height
    } else {
      are_piled(@slots, entries, @shape)
    }
}

// The same as are_piled, in terms of the fan that the pile would open into.
spec fn are_tucked(slots: [Slot], spread: [Slot], peek: Int) -> Bool {
  slots.size <= spread.size and every i in 1..slots.size {
    slots[i].id == spread[i].id
      and slots[i].offset == slots[i - 1].offset + min(peek, spread[i].height)
      and slots[i].height == spread[0].height
      and slots[i].buttons.is_empty()
  }
}

// How a fan that was held open looks: its live notices are as they were, and any others follow
// them.
pub spec fn Pile.extends(self, before: Pile, entries: [Entry]) -> Bool {
  opaque
  kept = before.slots.filter(slot => entries.any(entry => entry.id == slot.id))
  before.reach is some(from)
    and @reach is some(to)
    and @pointer is some(point)
    and @slots.starts_with(kept)
    and are_spaced(@slots, kept.size, from, to, @shape)
    and are_whole(@slots, kept.size, entries)
    and nobody_jumps(kept, @slots, entries)
    and are_in_line(@slots, kept.size, entries)
    and nobody_crowds_in(kept, @slots, entries, @shape)
    and nobody_is_left_out(@slots, entries, @shape, point)
}

spec fn is_shown(slots: [Slot], entry: Entry) -> Bool { slots.any(slot => slot.id == entry.id) }

// The slots from `first` on go from one reach to the other, with a gap before each, and all fit.
spec fn are_spaced(slots: [Slot], first: Int, from: Int, to: Int, shape: Shape) -> Bool {
  0 <= first <= slots.size
    and to == (if slots.size == first { from } else { slots[slots.size - 1].end() })
    and every i in first..slots.size {
      slots[i].offset == shape.gap + (if i == first { from } else { slots[i - 1].end() })
        and slots[i].end() <= shape.max_height
    }
}

// The slots from `first` on have all of their entries' height and buttons.
spec fn are_whole(slots: [Slot], first: Int, entries: [Entry]) -> Bool {
  0 <= first and every i in first..slots.size {
    any entry in entries {
      entry.id == slots[i].id
        and entry.notice.height == slots[i].height
        and entry.notice.buttons == slots[i].buttons
    }
  }
}

// An entry has been let in only if all those ahead of it in line are shown.
spec fn nobody_jumps(kept: [Slot], slots: [Slot], entries: [Entry]) -> Bool {
  every j, entry in entries {
    if is_shown(slots, entry) and not is_shown(kept, entry) {
      every i in 0..j { is_shown(slots, entries[i]) }
    }
  }
}

// The slots from `first` on are in the same order as their entries.
spec fn are_in_line(slots: [Slot], first: Int, entries: [Entry]) -> Bool {
  0 <= first and every near in first..slots.size {
    every far in near + 1..slots.size {
      every j, entry in entries {
        if entry.id == slots[near].id {
          every i in 0..j { entries[i].id != slots[far].id }
        }
      }
    }
  }
}

// An entry has been let in only if a closed pile would have room for it too.
spec fn nobody_crowds_in(kept: [Slot], slots: [Slot], entries: [Entry], shape: Shape) -> Bool {
  every i, entry in entries {
    if is_shown(slots, entry) and not is_shown(kept, entry) { has_room(entries, shape, i) }
  }
}

// If a closed pile would show the first entry that's waiting, the fan has no place for it.
spec fn nobody_is_left_out(slots: [Slot], entries: [Entry], shape: Shape, point: Point) -> Bool {
  first = entries.find_where(entry => not is_shown(slots, entry)) else return true
  if every i in 0..=first { has_room(entries, shape, i) } {
    not has_place(slots, entries[first].notice.height, shape, point)
  }
}

spec fn has_place(slots: [Slot], height: Int, shape: Shape, point: Point) -> Bool {
  any offset in 0..shape.max_height { is_place(offset, slots, height, shape, point) }
}

// Whether a box there is within the shape, and a gap clear of the pointer and of each slot.
spec fn is_place(offset: Int, slots: [Slot], height: Int, shape: Shape, point: Point) -> Bool {
  0 <= offset
    and offset + height <= shape.max_height
    and is_clear(offset, height, point.y, 1, shape)
    and every slot in slots { is_clear(offset, height, slot.offset, slot.height, shape) }
}

// Whether two boxes are at least a gap apart.
spec fn is_clear(offset: Int, height: Int, other: Int, other_height: Int, shape: Shape) -> Bool {
  offset + height + shape.gap <= other or other + other_height + shape.gap <= offset
}
