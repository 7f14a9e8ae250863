// Which notices are shown, and where. An offset is a distance from the edge that the pile grows
// away from, so the same numbers serve a pile at the top of a window and one at the bottom.

import ./notice { Extent, Pixels }
import ./queue { Entry, Id }

pub data Shape {
  width: Extent = 360,
  // The most that the pile may take up when it's fanned out. A taller notice is shown alone.
  max_height: Extent = 600,
  max_shown: Int where it > 0 = 3,
  // The space between notices that are fanned out.
  gap: Pixels = 8,
  // How far each covered notice sticks out from behind the one in front of it.
  peek: Pixels = 8,
}

// The box that a notice is drawn in, and the buttons that are drawn on it.
pub data Slot { id: Id, offset: Pixels, height: Extent, buttons: List<Text> }

pub fn Slot.end(self) -> Int { @offset + @height }

// The slots are in order of their offsets.
pub type Pile { pub readonly shape: Shape, pub readonly slots: List<Slot> = [] }

pub fn Pile.new(shape: Shape) -> Pile { Pile { shape } }

// Brings the pile up to date with the queue's entries.
pub fn Pile.arrange(edit self, entries: [Entry], shape: Shape) {
  @shape = shape
  @slots = piled_up(spread_out(entries, shape), shape.peek)
}

// Chooses the notices to show, and lays them end to end. A small one never jumps ahead of one that
// doesn't fit.
fn spread_out(entries: [Entry], shape: Shape) -> List<Slot> {
  var slots = List<Slot>()
  for entry in entries.first_items(shape.max_shown) {
    if slots.last() is some(previous) {
      slots.push(slot_after(previous.end(), entry, shape) else break)
    } else {
      slots.push(slot_at(0, entry))
    }
  }

  slots
}

// Returns none if there's no room for the entry beyond that end.
fn slot_after(end: Int, entry: Entry, shape: Shape) -> Slot? {
  offset = end + shape.gap
  if offset + entry.notice.height <= shape.max_height { slot_at(offset, entry) } else { none }
}

fn slot_at(offset: Pixels, entry: Entry) -> Slot {
  Slot { id: entry.id, offset, height: entry.notice.height, buttons: entry.notice.buttons }
}

// Tucks all but the first slot behind it, cut to its height and without their buttons. None sticks
// out by more than its own height, so that fanning out never makes the pile shorter.
fn piled_up(spread: [Slot], peek: Pixels) -> List<Slot> {
  front = spread.first() else return []
  var slots: List<Slot> = [front], offset = 0
  for slot in spread[1..] {
    offset += min(peek, slot.height)
    slots.push(Slot { id: slot.id, offset, height: front.height, buttons: [] })
  }

  slots
}
