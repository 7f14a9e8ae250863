// The terms for claims about a whole pile. Most compare it with the pile before one call.

part of pile

// Whether the pile shows only these entries, with the pins and the front whole unless it's fanned
// out.
pub spec fn Pile.shows(self, entries: [Entry]) -> Bool {
  (every slot in @slots { slot.is_live(entries) })
    and @slots.is_empty() == entries.is_empty()
    and if @reach is none {
      @pinned == pins_of(entries, @shape).size and are_pins_and_front(@uncovered(), entries, @shape)
    }
}

// Whether the pointer is still on the earlier pile's fan, and that hasn't been empty for 500 ms.
spec fn Pile.stays_on(self, before: Pile, now: MonotonicTime) -> Bool {
  before.reach is some(reach)
    and is_within(@pointer, @shape, reach)
    and if before.emptied_at is some(time) { now - time < 500ms }
}

// Whether all that this pile shows have ended, and its fan has no place for the first in line.
spec fn Pile.has_to_start_again(self, entries: [Entry], shape: Shape, point: Point) -> Bool {
  not @slots.any(slot => slot.is_live(entries))
    and entries.first() is some(first)
    and not has_place([], first.notice.height, shape, point)
}

// How far what's drawn extends, or the fan if that's open.
spec fn Pile.extent(self) -> Int { @reach else reach_over(@slots, 0) }

// Whether the pointer has come onto the earlier pile, which was closed.
pub spec fn Pile.comes_onto(self, before: Pile) -> Bool {
  before.reach is none
    and is_within(@pointer, before.shape, before.extent())
    and is_within(@pointer, @shape, before.extent())
}

// Whether a notice that's drawn whole is still live, and wouldn't be whole in that slot if the pile
// were laid afresh.
spec fn Pile.has_one_to_move(self, entries: [Entry], shape: Shape) -> Bool {
  opaque
  whole = shown_of(entries, shape).first_items(pins_of(entries, shape).size + 1)
  any slot in @uncovered() {
    slot.is_live(entries) and not any i in 0..whole.size {
      is_whole(slot, whole[i]) and slot.offset == fan_offset(whole[..i], shape)
    }
  }
}

// Whether the earlier pile's fan carries on as this one, or the earlier pile is held as it was
// drawn.
pub spec fn Pile.holds_open(self, before: Pile, now: MonotonicTime, entries: [Entry]) -> Bool {
  if @comes_onto(before) { return before.has_one_to_move(entries, @shape) }
  @stays_on(before, now)
    and @pointer is some(point)
    and not before.has_to_start_again(entries, @shape, point)
}

// Each live notice that was drawn whole still is, in the same box and with the same buttons.
pub spec fn Pile.keeps_whole(self, before: Pile, entries: [Entry]) -> Bool {
  every slot in before.uncovered() {
    if slot.is_live(entries) { @uncovered().has(slot) }
  }
}

// Each notice that fits its box has its latest buttons, unless it's covered or under the pointer.
pub spec fn Pile.has_latest_buttons(self, entries: [Entry]) -> Bool {
  opaque
  every slot in @uncovered() {
    every entry in entries {
      if entry.id == slot.id and entry.notice.height <= slot.height {
        slot.buttons == entry.notice.buttons or is_under(@pointer, @shape, slot)
      }
    }
  }
}

// While the pointer stays on a fan, no live notice's box moves or is resized. One that's taller
// than its box keeps its buttons too.
pub spec fn Pile.keeps_boxes(self, before: Pile, now: MonotonicTime, entries: [Entry]) -> Bool {
  opaque
  if @stays_on(before, now) {
    every slot in before.slots {
      if entries.first_where(entry => entry.id == slot.id) is some(latest) {
        any later in @slots {
          later == Slot { ..slot, buttons: later.buttons }
            and if latest.notice.height > slot.height { later.buttons == slot.buttons }
        }
      }
    }
  }
}

// An empty fan's time runs from the call that emptied it.
pub spec fn Pile.dates_emptying(self, before: Pile, now: MonotonicTime) -> Bool {
  if @emptied_at is some(time) {
    if before.slots.is_empty() { before.emptied_at == time } else { time == now }
  }
}

// While the pointer stays on a fan, no new notice appears under it, unless the pile has to start
// again.
pub spec fn Pile.spares_pointer(self, before: Pile, now: MonotonicTime, entries: [Entry]) -> Bool {
  if @stays_on(before, now) and @pointer is some(point) {
    every slot in @slots {
      if is_under(point, @shape, slot) and not before.slots.has(slot) {
        before.has_to_start_again(entries, @shape, point)
      }
    }
  }
}

// How a pile that wasn't held open looks, whether it's closed or has just fanned out.
pub spec fn Pile.is_laid_afresh(self, entries: [Entry]) -> Bool {
  opaque
  shown = shown_of(entries, @shape)
  (@reach is not none)
      == is_within(@pointer, @shape, closed_reach(shown, pins_of(entries, @shape).size, @shape))
    and if @reach is some(reach) {
      are_spread(@slots, shown, @shape)
        and @slots.last() is some(last)
        and reach == last.offset + last.height
    } else {
      are_piled(@slots, shown, @pinned, @shape)
    }
}

// How a fan that was held open looks: its live notices are as they were, but for new buttons, and
// any others have joined them.
pub spec fn Pile.extends(self, before: Pile, entries: [Entry]) -> Bool {
  opaque
  point = @pointer else return false
  kept = kept_of(before.uncovered(), entries, @shape, point)
  @reach is some(to)
    and to == reach_over(@slots, before.extent())
    and have_joined(kept, @slots, before.extent(), chosen_of(entries, @shape), @shape, point)
}
