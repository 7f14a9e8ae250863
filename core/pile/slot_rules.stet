// The terms for claims about any slots, in a pile or in a fan.

part of pile

// Whether the slot's notice hasn't ended.
pub spec fn Slot.is_live(self, entries: [Entry]) -> Bool { entries.any(entry => entry.id == @id) }

pub spec fn is_under(pointer: Point?, shape: Shape, slot: Slot) -> Bool {
  pointer is some(point)
    and 0 <= point.x < shape.width
    and slot.offset <= point.y < slot.offset + slot.height
}

// Whether the pointer is within the pile's width, and less than that far from its edge.
spec fn is_within(pointer: Point?, shape: Shape, reach: Int) -> Bool {
  pointer is some(point) and 0 <= point.x < shape.width and 0 <= point.y < reach
}

spec fn are_apart(slots: [Slot]) -> Bool {
  every j in 0..slots.size {
    every i in 0..j { slots[i].offset + slots[i].height <= slots[j].offset }
  }
}

// How far a fan of that reach extends once it has grown to cover the slots.
spec fn reach_over(slots: [Slot], reach: Int) -> Int {
  if slots.last() is some(last) { max(reach, last.offset + last.height) } else { reach }
}

spec fn is_whole(slot: Slot, entry: Entry) -> Bool {
  slot.id == entry.id
    and slot.height == entry.notice.height
    and slot.buttons == entry.notice.buttons
}

spec fn is_shown(slots: [Slot], entry: Entry) -> Bool { slots.any(slot => slot.id == entry.id) }
