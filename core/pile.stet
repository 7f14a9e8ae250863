// Which notices are shown, and where. This file decides whether the pile is closed, opens or stays
// open, and the parts in pile/ work out the slots.

part pile/slot, pile/choosing, pile/piling, pile/open_fan
part pile_rules, pile/slot_rules, pile/choosing_rules, pile/piling_rules, pile/open_fan_rules
part pile_lemmas, pile/choosing_lemmas, pile/open_fan_lemmas

import ./notice { Extent, Pixels }
import ./queue { Entry, Id }

// How long a fan stays open with nothing in it, so that a second click lands in its hole.
const double_click_time = 500ms

pub type Pile {
  pub readonly shape: Shape,
  pub readonly pointer: Point? = none,
  // These are in order of their offsets.
  pub readonly slots: List<Slot> = [],
  // How many of the slots are pins, which the pile's front follows. In a fan, all slots are alike.
  pub readonly pinned: Size = 0,
  // How far the fan extends, or none while the notices are piled up. It doesn't shrink when one
  // leaves, so that closing the last in line doesn't fold the rest away.
  pub readonly reach: Pixels? = none,
  // When the fan's last notice ended, for as long as it stays open and empty.
  pub readonly emptied_at: MonotonicTime? = none,
}
  claim (@emptied_at is not none) == (@reach is not none and @slots.is_empty())

  // The pointer is never on a notice without the pile being fanned out.
  claim every slot in @slots {
    if is_under(@pointer, @shape, slot) { @reach is not none }
  }

  // That goes for the gaps beside the pins too.
  claim @reach is not none or not is_within(@pointer, @shape, reach_over(@slots, 0))

  // Nor does a fan stay open, with its countdowns stopped, once the pointer has left it.
  claim if @reach is some(reach) { is_within(@pointer, @shape, reach) }

  // The last slot is the one that reaches furthest.
  claim every slot in @slots { slot.end() <= far_end(@slots) }
  claim Pixels.of(far_end(@slots)) is not none

  // No notice is shown twice.
  claim @slots.all_distinct(slot => slot.id)

  // Nothing is on top of a pin.
  claim @pinned <= @slots.size and every j in 0..@slots.size {
    every i in 0..min(j, @pinned) { @slots[i].offset + @slots[i].height <= @slots[j].offset }
  }

  // Rule 10 and Rule 12: in a fan, no notice is on top of another.
  claim if @reach is some(reach) {
    are_apart(@slots) and every slot in @slots { slot.end() <= reach }
  }

pub fn Pile.new(shape: Shape) -> Pile { Pile { shape } }

pub fn Pile.is_fanned_out(self) -> Bool { @reach is not none }

// Returns the notice at the front of a closed pile. A fan has none.
pub fn Pile.front(self) -> Id? {
  if @is_fanned_out() { none } else { @slots.get(@pinned)?.id }
}

pub fn Pile.is_covered(self, index: Int) -> Bool { not @is_fanned_out() and index > @pinned }

// Returns the slots that are drawn whole: the pins and the pile's front, or all of a fan.
pub fn Pile.uncovered(self) -> [Slot] {
  claim @slots.starts_with(result)
  claim every i in 0..@slots.size { (i >= result.size) == (@reach is none and i > @pinned) }

  if @is_fanned_out() { @slots } else { @slots.first_items(@pinned + 1) }
}

pub fn Pile.is_hovered(self, slot: Slot) -> Bool {
  is_over(@pointer, @shape, slot.offset, slot.end())
}

// Returns the notice under the pointer.
pub fn Pile.hovered(self) -> Id? {
  claim every id: Id {
    (result == id) == @slots.any(slot => slot.id == id and is_under(@pointer, @shape, slot))
  }

  @slots.first_where(slot => @is_hovered(slot))?.id
}

// Brings the pile up to date: as an open fan if the pointer holds it, and otherwise afresh.
pub fn Pile.arrange(
  edit self,
  now: MonotonicTime,
  entries: [Entry],
  shape: Shape,
  pointer: Point?,
) {
  proved require entries.all_distinct(entry => entry.id)
  claim @shape == shape and @pointer == pointer and @shows(entries)
  claim @spares_pointer(old self, now, entries) and @dates_emptying(old self, now)
  claim @has_latest_buttons(entries) and @keeps_boxes(old self, now, entries)
  claim if @holds_open(old self, now, entries) {
    @extends(old self, entries)
  } else {
    @is_laid_afresh(entries)
  }

  // While the pointer is on any notice of the fan, all of them stay as they are, but for new
  // buttons.
  claim if old @reach is not none and (old @slots).any(slot => is_under(pointer, shape, slot)) {
    every slot in old @slots {
      if slot.is_live(entries) { @slots.has(refreshed(slot, entries, shape, pointer)) }
    }
  }

  // Fanning out moves no notice that was whole. If none had to move, it's simply laid afresh.
  claim if @comes_onto(old self) {
    pointer != old @pointer
      and if (old self).has_latest_buttons(entries) { @keeps_whole(old self, entries) }
  }

  claim if old @reach is none and old @shape == shape and (old self).shows(entries) {
    @uncovered().starts_with((old self).uncovered()) and not @holds_open(old self, now, entries)
  }

  pins = pin_lasting(entries, shape)
  spread = spread_out(pins, entries, shape)
  proof moves_as_stated(self, spread, entries, shape)
  if pointer is some(point) and @is_held(now, spread, pins.size, entries, shape, point) {
    @keep_open(now, spread, pins.size, entries, shape, point)
    if entries.is_empty() or not @slots.is_empty() { return }

    // A fan that shows nothing, and has no place for the first in line, starts again at the edge.
    // That can put a notice under the pointer, but otherwise none would be shown.
    prove (old self).has_to_start_again(entries, shape, point)
  }

  self = lay_afresh(spread, pins.size, entries, shape, pointer)
}

// Whether the pointer holds what's drawn in place. It holds an open fan while it stays on it,
// unless that has been empty for too long.
//
// It can hold a closed pile too. The front can expire in the very call that brings the pointer, and
// a taller one can cost a notice its pin, which mustn't move a notice that was drawn whole.
inline fn Pile.is_held(
  self,
  now: MonotonicTime,
  spread: [Slot],
  pinned: Size,
  entries: [Entry],
  shape: Shape,
  point: Point,
) -> Bool {
  if not is_over(point, shape, 0, @end()) { return false }
  if @is_fanned_out() { return not @has_lapsed(now) }
  is_over(point, @shape, 0, @end()) and @would_move(spread.first_items(pinned + 1), entries)
}

// Returns how far the fan extends, or if there's none, the pins and the pile.
fn Pile.end(self) -> Pixels { @reach else far_end(@slots) }

fn Pile.has_lapsed(self, now: MonotonicTime) -> Bool {
  @emptied_at is some(time) and now - time >= double_click_time
}

// Whether a live notice that's drawn whole lacks its slot among these.
fn Pile.would_move(self, whole: [Slot], entries: [Entry]) -> Bool {
  @uncovered().any(slot => not whole.has(slot) and entries.any(entry => entry.id == slot.id))
}

// Keeps what's drawn whole as an open fan, in which nothing moves: a notice that leaves leaves a
// hole, and one that arrives only fills a hole if the far end has no room. That protects the button
// that the pointer is heading for as well as the one that it's on.
//
// This and is_held are inline because arrange then searches a long line for pins a little faster.
inline fn Pile.keep_open(
  edit self,
  now: MonotonicTime,
  spread: [Slot],
  pinned: Size,
  entries: [Entry],
  shape: Shape,
  point: Point,
) {
  proved require is_fresh_fan(spread, entries, shape) and pinned == pins_of(entries, shape).size
  proved require entries.all_distinct(entry => entry.id) and is_within(point, shape, @extent())

  end = @end()
  uncovered = @uncovered().size

  // The slots are reused, since copying them would take a third of each call.
  var slots = @slots.take()
  slots.truncate(uncovered)
  prove slots == (old self).uncovered()
  proof kept_stay_put(slots, entries, shape, point)
  refresh(edit slots, entries, shape, point)
  reach = take_in(edit slots, end, spread, pinned, entries, shape, point)
  emptied_at = empty_since(slots, @emptied_at, now)
  self = Pile { shape, pointer: point, slots, reach, emptied_at }
}

// Returns when a fan with these slots was emptied. Later calls don't prolong its time.
fn empty_since(slots: [Slot], earlier: MonotonicTime?, now: MonotonicTime) -> MonotonicTime? {
  if slots.is_empty() { earlier else now } else { none }
}

// Piles a fresh fan up, unless the pointer would then be on it.
fn lay_afresh(
  take spread: List<Slot>,
  pinned: Size,
  entries: [Entry],
  shape: Shape,
  pointer: Point?,
) -> Pile {
  proved require is_fresh_fan(spread, entries, shape) and pinned == pins_of(entries, shape).size
  proved require entries.all_distinct(entry => entry.id)
  claim result.shape == shape and result.pointer == pointer and result.emptied_at is none
  claim result.shows(entries) and result.is_laid_afresh(entries)
  claim result.has_latest_buttons(entries)
  claim result.uncovered().starts_with((old spread).first_items(pinned + 1))

  piled_end = end_when_piled(spread, pinned, shape.peek)
  prove piled_end == closed_reach(shown_of(entries, shape), pinned, shape)
  if is_over(pointer, shape, 0, piled_end) {
    return Pile { shape, pointer, reach: far_end(spread), slots: spread }
  }

  var slots = spread
  pile_up(edit slots, pinned, shape.peek)
  Pile { shape, pointer, slots, pinned }
}
