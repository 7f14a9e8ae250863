// Closes a fresh fan up into a pile, with the front covering those behind it.

part of pile

// Tucks the slots that follow the pile's front behind it, cut to its height and without their
// buttons. None sticks out by more than its own height, so that fanning out never makes the pile
// shorter.
fn pile_up(edit slots: List<Slot>, pinned: Size, peek: Pixels) {
  proved require are_apart(slots) and Pixels.of(far_end(slots)) is not none
  claim slots.size == (old slots).size and are_tucked(slots, old slots, pinned, peek)
  claim slots.first_items(pinned + 1) == (old slots).first_items(pinned + 1)
  claim far_end(slots) <= far_end(old slots)
    and every slot in slots { slot.end() <= far_end(slots) }
  claim every i in pinned..slots.size { slots[pinned].offset <= slots[i].offset }
  claim if (old slots).get(pinned) is some(front) {
    far_end(slots) == front.end() + (old slots)[pinned + 1..].sum(slot => min(peek, slot.height))
  }

  height = slots.get(pinned)?.height else return
  for at in pinned + 1..slots.size {
    // Those so far are tucked, and reach no further than they did. The rest are as they were.
    invariant slots.size == (old slots).size and are_tucked(slots[..at], old slots, pinned, peek)
    invariant slots[at - 1].offset + height <= (old slots)[at - 1].end()
    invariant every i, slot in slots { pinned < i < at or slot == (old slots)[i] }

    invariant slots[at - 1].offset
      == slots[pinned].offset + (old slots)[pinned + 1..at].sum(slot => min(peek, slot.height))

    offset = slots[at - 1].offset + min(peek, slots[at].height)
    slots[at] = Slot { id: slots[at].id, offset, height, buttons: [] }
  }
}

// Returns how far the slots will extend once they're piled up.
fn end_when_piled(spread: [Slot], pinned: Size, peek: Pixels) -> Int {
  proved require are_apart(spread) and Pixels.of(far_end(spread)) is not none
  claim result
    == if spread.get(pinned) is some(front) {
      front.end() + spread[pinned + 1..].sum(slot => min(peek, slot.height))
    } else {
      far_end(spread)
    }

  front = spread.get(pinned) else return far_end(spread)
  var end = front.end()
  for at, slot in spread[pinned + 1..] {
    invariant 0 <= end <= spread[pinned + at].end()

    end += min(peek, slot.height)
  }

  end
}
