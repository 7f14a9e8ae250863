// A pile's measurements, and the boxes that it's made of. An offset is a distance from the edge
// that the pile grows away from, so the same numbers serve a pile at the top of a window and one at
// the bottom.

part of pile

pub data Shape {
  width: Extent = 360,
  // The most that the pins and the pile may take up when fanned out. A taller notice is shown
  // alone.
  max_height: Extent = 600,
  // Pinned notices don't count toward this.
  max_shown: Int where it > 0 = 3,
  // The space between notices that are fanned out.
  gap: Pixels = 8,
  // How far each covered notice sticks out from behind the one in front of it.
  peek: Pixels = 8,
  // The most lasting notices to keep in view, between the edge and the pile.
  max_pinned: Int where it >= 0 = 0,
}

// The box that a notice is drawn in, and the buttons that are drawn on it.
pub data Slot { id: Id, offset: Pixels, height: Extent, buttons: List<Text> }

pub fn Slot.end(self) -> Int { @offset + @height }

// A place in the pile's own terms: x is from its left side, and y is an offset.
pub data Point { x: Int, y: Int }

fn is_over(pointer: Point?, shape: Shape, from: Int, to: Int) -> Bool {
  pointer is some(point) and 0 <= point.x < shape.width and from <= point.y < to
}

fn far_end(slots: [Slot]) -> Int {
  if slots.last() is some(slot) { slot.end() } else { 0 }
}

fn slot_at(offset: Pixels, entry: Entry) -> Slot {
  Slot { id: entry.id, offset, height: entry.notice.height, buttons: entry.notice.buttons }
}

// Returns none if there's no room for the entry beyond that end.
fn slot_after(end: Size, entry: Entry, shape: Shape) -> Slot? {
  offset = end + shape.gap
  if offset + entry.notice.height <= shape.max_height { slot_at(offset, entry) } else { none }
}
