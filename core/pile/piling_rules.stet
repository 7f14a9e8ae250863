// The terms for claims about how a closed pile looks.

part of pile

// Each slot beyond the pile's front shows a blank strip beyond the one before.
spec fn are_piled(slots: [Slot], shown: [Entry], pinned: Size, shape: Shape) -> Bool {
  slots.size == shown.size and every i in pinned + 1..slots.size {
    slots[i].id == shown[i].id
      and slots[i].offset == slots[i - 1].offset + min(shape.peek, shown[i].notice.height)
      and slots[i].height == shown[pinned].notice.height
      and slots[i].buttons.is_empty()
  }
}

// The same as are_piled, in terms of the fan that the pile would open into.
spec fn are_tucked(slots: [Slot], spread: [Slot], pinned: Size, peek: Int) -> Bool {
  slots.size <= spread.size and every i in pinned + 1..slots.size {
    slots[i].id == spread[i].id
      and slots[i].offset == slots[i - 1].offset + min(peek, spread[i].height)
      and slots[i].height == spread[pinned].height
      and slots[i].buttons.is_empty()
  }
}

// How far the pins and a closed pile of these entries extend.
spec fn closed_reach(shown: [Entry], pinned: Int, shape: Shape) -> Int {
  last_whole = min(pinned, shown.size - 1)
  if last_whole < 0 { return 0 }
  fan_offset(shown[..last_whole], shape)
    + shown[last_whole].notice.height
    + shown[last_whole + 1..].sum(entry => min(shape.peek, entry.notice.height))
}
