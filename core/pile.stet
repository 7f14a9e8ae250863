// Which notices are shown, and where. An offset is a distance from the edge that the pile grows
// away from, so the same numbers serve a pile at the top of a window and one at the bottom.

part pile_rules, pin_rules, pin_lemmas

import ./notice { Extent, Pixels }
import ./queue { Entry, Id }

// How long a fan stays open with nothing in it, so that a second click lands in its hole.
const double_click_time = 500ms

pub data Shape {
  width: Extent = 360,
  // The most that the pins and the pile may take up when fanned out. A taller notice is shown
  // alone.
  max_height: Extent = 600,
  // Pinned notices don't count toward this.
  max_shown: Int where it > 0 = 3,
  // The space between notices that are fanned out.
  gap: Pixels = 8,
  // How far each covered notice sticks out from behind the one in front of it.
  peek: Pixels = 8,
  // The most lasting notices to keep in view, between the edge and the pile.
  max_pinned: Int where it >= 0 = 0,
}

// The box that a notice is drawn in, and the buttons that are drawn on it.
pub data Slot { id: Id, offset: Pixels, height: Extent, buttons: List<Text> }

pub fn Slot.end(self) -> Int { @offset + @height }

// A place in the pile's own terms: x is from its left side, and y is an offset.
pub data Point { x: Int, y: Int }

pub type Pile {
  pub readonly shape: Shape,
  pub readonly pointer: Point? = none,
  // These are in order of their offsets.
  pub readonly slots: List<Slot> = [],
  // How many of the slots are pins, which the pile's front follows. In a fan, all slots are alike.
  pub readonly pinned: Size = 0,
  // How far the fan extends, or none while the notices are piled up. It doesn't shrink when one
  // leaves, so that closing the last in line doesn't fold the rest away.
  pub readonly reach: Pixels? = none,
  // When the fan's last notice ended, for as long as it stays open and empty.
  pub readonly emptied_at: MonotonicTime? = none,
}
  claim (@emptied_at is not none) == (@reach is not none and @slots.is_empty())

  // The pointer is never on a notice without the pile being fanned out.
  claim every slot in @slots {
    if is_under(@pointer, @shape, slot) { @reach is not none }
  }

  // That goes for the gaps beside the pins too.
  claim @reach is not none or not is_within(@pointer, @shape, reach_over(@slots, 0))

  // Nor does a fan stay open, with its countdowns stopped, once the pointer has left it.
  claim if @reach is some(reach) { is_within(@pointer, @shape, reach) }

  // The last slot is the one that reaches furthest.
  claim every slot in @slots { slot.end() <= far_end(@slots) }
  claim Pixels.of(far_end(@slots)) is not none

  // No notice is shown twice.
  claim @slots.all_distinct(slot => slot.id)

  // Nothing is on top of a pin.
  claim @pinned <= @slots.size and every j in 0..@slots.size {
    every i in 0..min(j, @pinned) { @slots[i].offset + @slots[i].height <= @slots[j].offset }
  }

  // In a fan, no notice is on top of another.
  claim if @reach is some(reach) {
    are_apart(@slots) and every slot in @slots { slot.end() <= reach }
  }

pub spec fn is_under(pointer: Point?, shape: Shape, slot: Slot) -> Bool {
  pointer is some(point)
    and 0 <= point.x < shape.width
    and slot.offset <= point.y < slot.offset + slot.height
}

spec fn are_apart(slots: [Slot]) -> Bool {
  every j in 0..slots.size {
    every i in 0..j { slots[i].offset + slots[i].height <= slots[j].offset }
  }
}

// Whether the pile shows only these entries, with the pins and the front whole unless it's fanned
// out.
pub spec fn Pile.shows(self, entries: [Entry]) -> Bool {
  (every slot in @slots { entries.any(entry => entry.id == slot.id) })
    and @slots.is_empty() == entries.is_empty()
    and if @reach is none {
      @pinned == pins_of(entries, @shape).size and are_pins_and_front(@uncovered(), entries, @shape)
    }
}

pub fn Pile.new(shape: Shape) -> Pile { Pile { shape } }

pub fn Pile.is_fanned_out(self) -> Bool { @reach is not none }

// Returns the notice at the front of a closed pile. A fan has none.
pub fn Pile.front(self) -> Id? {
  if @is_fanned_out() { none } else { @slots.get(@pinned)?.id }
}

pub fn Pile.is_covered(self, index: Int) -> Bool { not @is_fanned_out() and index > @pinned }

pub fn Pile.is_hovered(self, slot: Slot) -> Bool {
  is_over(@pointer, @shape, slot.offset, slot.end())
}

// Returns the notice under the pointer.
pub fn Pile.hovered(self) -> Id? {
  claim every id: Id {
    (result == id) == @slots.any(slot => slot.id == id and is_under(@pointer, @shape, slot))
  }

  @slots.first_where(slot => @is_hovered(slot))?.id
}

// Brings the pile up to date. While the pointer stays on the fan, nothing in it moves: a notice
// that leaves leaves a hole, and one that arrives only fills a hole if the far end has no room.
// That protects the button that the pointer is heading for as well as the one that it's on. A fan
// that shows nothing, and has no place for the first in line, starts again at the edge. That can
// put a notice under the pointer, but otherwise none would be shown.
//
// The front can expire in the very call that brings the pointer onto a closed pile, and a taller
// one can cost a notice its pin. If that would move a notice that was drawn whole, the pile is held
// as a fan is.
pub fn Pile.arrange(
  edit self,
  now: MonotonicTime,
  entries: [Entry],
  shape: Shape,
  pointer: Point?,
) {
  proved require entries.all_distinct(entry => entry.id)
  claim @shape == shape and @pointer == pointer and @shows(entries)
  claim @spares_pointer(old self, now, entries) and @dates_emptying(old self, now)
  claim @has_latest_buttons(entries) and @keeps_boxes(old self, now, entries)
  claim if @holds_open(old self, now, entries) {
    @extends(old self, entries)
  } else {
    @is_laid_afresh(entries)
  }

  // While the pointer is on any notice of the fan, all of them stay as they are, but for new
  // buttons.
  claim if old @reach is not none and (old @slots).any(slot => is_under(pointer, shape, slot)) {
    every slot in old @slots {
      if entries.any(entry => entry.id == slot.id) {
        @slots.has(refreshed(slot, entries, shape, pointer))
      }
    }
  }

  // Fanning out moves no notice that was whole. If none had to move, it's simply laid afresh.
  claim if @comes_onto(old self) {
    pointer != old @pointer
      and if (old self).has_latest_buttons(entries) { @keeps_whole(old self, entries) }
  }

  claim if old @reach is none and old @shape == shape and (old self).shows(entries) {
    @uncovered().starts_with((old self).uncovered()) and not @holds_open(old self, now, entries)
  }

  pins = pin_lasting(entries, shape)
  spread = spread_out(pins, entries, shape)
  has_lapsed = @emptied_at is some(time) and now - time >= double_click_time
  reach = @reach else far_end(@slots)
  proof moves_as_stated(self, spread, entries, shape)
  is_held = if @is_fanned_out() {
    not has_lapsed
  } else {
    is_over(pointer, @shape, 0, reach) and @would_move(spread.first_items(pins.size + 1), entries)
  }

  if is_held and pointer is some(point) and is_over(point, shape, 0, reach) {
    // The slots are reused, since copying them would take a third of each call.
    uncovered = @uncovered().size
    var slots = @slots.take()
    slots.truncate(uncovered)
    prove slots == (old self).uncovered()
    proof kept_stay_put(slots, entries, shape, point)
    refresh(edit slots, entries, shape, point)
    new_reach = take_in(edit slots, reach, spread, pins.size, entries, shape, point)
    if entries.is_empty() or not slots.is_empty() {
      emptied_at: MonotonicTime? = if slots.is_empty() { @emptied_at else now } else { none }
      self = Pile { shape, pointer, slots, reach: new_reach, emptied_at }
      return
    }

    prove (old self).has_to_start_again(entries, shape, point)
  }

  self = lay_afresh(spread, pins.size, entries, shape, pointer)
}

// Piles the slots up, unless the pointer would then be on them.
fn lay_afresh(
  take spread: List<Slot>,
  pinned: Size,
  entries: [Entry],
  shape: Shape,
  pointer: Point?,
) -> Pile {
  proved require is_fresh_fan(spread, entries, shape) and pinned == pins_of(entries, shape).size
  proved require entries.all_distinct(entry => entry.id)
  claim result.shape == shape and result.pointer == pointer and result.emptied_at is none
  claim result.shows(entries) and result.is_laid_afresh(entries)
  claim result.has_latest_buttons(entries)
  claim result.uncovered().starts_with((old spread).first_items(pinned + 1))

  piled_end = end_when_piled(spread, pinned, shape.peek)
  prove piled_end == closed_reach(shown_of(entries, shape), pinned, shape)
  if is_over(pointer, shape, 0, piled_end) {
    return Pile { shape, pointer, reach: far_end(spread), slots: spread }
  }

  var slots = spread
  pile_up(edit slots, pinned, shape.peek)
  Pile { shape, pointer, slots, pinned }
}

// Returns the slots that are drawn whole: the pins and the pile's front, or all of a fan.
pub fn Pile.uncovered(self) -> [Slot] {
  claim @slots.starts_with(result)
  claim every i in 0..@slots.size { (i >= result.size) == (@reach is none and i > @pinned) }

  if @is_fanned_out() { @slots } else { @slots.first_items(@pinned + 1) }
}

// Whether a live notice that's drawn whole lacks its slot among these.
fn Pile.would_move(self, whole: [Slot], entries: [Entry]) -> Bool {
  @uncovered().any(slot => not whole.has(slot) and entries.any(entry => entry.id == slot.id))
}

fn is_over(pointer: Point?, shape: Shape, from: Int, to: Int) -> Bool {
  pointer is some(point) and 0 <= point.x < shape.width and from <= point.y < to
}

fn far_end(slots: [Slot]) -> Int {
  if slots.last() is some(slot) { slot.end() } else { 0 }
}

// Drops an open fan's slots whose notices have ended. The others get their latest buttons, unless
// those would be clipped, or the pointer is on the slot, where Cancel mustn't turn into Delete. One
// pass does both, since searching a long line takes most of the time.
fn refresh(edit slots: List<Slot>, entries: [Entry], shape: Shape, point: Point) {
  claim slots == kept_of(old slots, entries, shape, point)

  var kept = 0
  for at in 0..slots.size {
    // Those that are kept so far come first, and the slots still to come are as they were.
    invariant slots.size == (old slots).size and 0 <= kept <= at
    invariant slots[..kept] == kept_of((old slots)[..at], entries, shape, point)
    invariant every i in at..slots.size { slots[i] == (old slots)[i] }

    edit slot = slots[at]
    latest = entries.first_where(entry => entry.id == slot.id) else continue
    if latest.notice.height <= slot.height
        and not is_over(point, shape, slot.offset, slot.end())
        and latest.notice.buttons != slot.buttons {
      slot.buttons = latest.notice.buttons
    }

    slots.swap(kept, at)
    kept += 1
  }

  slots.truncate(kept)
}

// Lets the notices that a fresh fan would show join an open one, in the order of the line, and
// returns its new reach.
fn take_in(
  edit slots: List<Slot>,
  reach: Pixels,
  spread: [Slot],
  pinned: Size,
  entries: [Entry],
  shape: Shape,
  point: Point,
) -> Pixels {
  proved require is_fresh_fan(spread, entries, shape) and pinned == pins_of(entries, shape).size
  proved require entries.all_distinct(entry => entry.id) and slots.all_distinct(slot => slot.id)
  proved require are_apart(slots) and far_end(slots) <= reach and 0 <= point.y < reach
  claim slots.all_distinct(slot => slot.id) and are_apart(slots)
  claim result == reach_over(slots, reach) and only_adds(old slots, slots, entries)
  claim have_joined(old slots, slots, reach, chosen_of(entries, shape), shape, point)
  claim every slot in slots { (old slots).has(slot) or not is_under(point, shape, slot) }
  claim if (old slots).is_empty() and entries.first() is some(first) {
    slots.is_empty() == not has_place([], first.notice.height, shape, point)
  }

  proof shown_are_live(entries, shape)
  proof chosen_are_spread(spread, entries, shape)

  // Most calls bring nobody new, and needn't search the line.
  if spread.all(wanted => slots.any(slot => slot.id == wanted.id)) { return reach }

  // With no pins they're simply the first in line, so there's no need to search the rest.
  searched = if pinned == 0 { entries[..spread.size] } else { entries }
  proof {
    if pinned == 0 { chosen_without_pins(spread, entries, shape) }
  }

  prove entries_in(spread, searched) == chosen_of(entries, shape)
  prove entries_in(spread, entries).first() == entries.first()
  add_arrivals(edit slots, reach, spread, searched, shape, point)
}

// Adds those of a fresh fan that this one lacks, while there's room, and returns its new reach.
// This may go past max_shown, or a pointer that was left on a full pile would keep urgent news
// away.
fn add_arrivals(
  edit slots: List<Slot>,
  reach: Pixels,
  spread: [Slot],
  entries: [Entry],
  shape: Shape,
  point: Point,
) -> Pixels {
  spec chosen = entries_in(spread, entries)

  proved require chosen.all_distinct(entry => entry.id) and slots.all_distinct(slot => slot.id)
  proved require are_apart(slots) and far_end(slots) <= reach and 0 <= point.y < reach
  claim slots.all_distinct(slot => slot.id) and are_apart(slots)
  claim result == reach_over(slots, reach)
  claim only_adds(old slots, slots, chosen) and nobody_jumps(old slots, slots, chosen)
  claim are_placed(old slots, slots, reach, chosen, shape, point)
  claim every slot in slots { (old slots).has(slot) or not is_under(point, shape, slot) }
  claim if (old slots).is_empty() and not slots.is_empty() {
    chosen.first() is some(first) and has_place([], first.notice.height, shape, point)
  }

  claim if chosen.find_where(entry => not is_shown(slots, entry)) is some(first) {
    not has_place(slots, chosen[first].notice.height, shape, point)
  }

  var end = reach
  spec var at = 0
  for seen, entry in entries {
    invariant at == entries_in(spread, entries[..seen]).size and 0 <= at <= chosen.size
    invariant slots.all_distinct(slot => slot.id) and are_apart(slots)
    invariant end == reach_over(slots, reach)

    // The entries so far are shown, and each that had no slot got its best place.
    invariant only_adds(old slots, slots, chosen[..at])
    invariant every k in 0..at { is_shown(slots, chosen[k]) }
    invariant are_placed(old slots, slots, reach, chosen, shape, point)

    // None of those is under the pointer.
    invariant every slot in slots { (old slots).has(slot) or not is_under(point, shape, slot) }

    // The first to join an empty fan is the first in line.
    invariant if (old slots).is_empty() and not slots.is_empty() {
      has_place([], chosen[0].notice.height, shape, point)
    }

    // The others are skipped, and not filtered out, since a copy would take all the merged ids too.
    proof is_next_chosen(spread, entries, seen)
    if not spread.any(slot => slot.id == entry.id) { continue }
    spec at += 1
    if slots.any(slot => slot.id == entry.id) { continue }
    slot = slot_after(end, entry, shape) else slot_in_hole(slots, entry, shape, point) else break
    end = max(end, slot.end())
    index = slots.find_where(other => other.offset > slot.offset) else slots.size

    // This is the entry's best place, and it leaves those of the entries ahead as they were.
    prove is_place(slot.offset, [], entry.notice.height, shape, point)
    prove is_best_place(slot, slots, reach, shape, point)
    proof joins_last(old slots, slots, chosen, at - 1, slot, index)

    slots.insert(index, slot)
  }

  end
}

// Lays lasting notices end to end from the edge, in the order of the line, for as long as each
// leaves room for the notice that would then be the pile's front.
fn pin_lasting(entries: [Entry], shape: Shape) -> List<Slot> {
  proved require entries.all_distinct(entry => entry.id)
  claim are_spread(result, pins_of(entries, shape), shape)
  claim are_apart(result) and far_end(result) <= shape.max_height

  var pins = List<Slot>(), offset = 0, front_at = 0
  for at, entry in entries {
    // The lasting entries so far are all pinned.
    invariant lasting(entries[..at]) == lasting(entries)[..pins.size]
    invariant are_spread(pins, lasting(entries)[..pins.size], shape)
    invariant offset == fan_offset(lasting(entries)[..pins.size], shape)

    // They fit beside the pile's front.
    invariant pins.is_empty() or can_pin(pins.size, entries, shape)

    // The front is the first entry that expires, or the next in line if there's been none.
    invariant 0 <= front_at <= at and every i in 0..front_at { not entries[i].notice.expires() }
    invariant front_at == at or entries[front_at].notice.expires()

    if pins.size == shape.max_pinned { break }
    if entry.notice.expires() { continue }
    if front_at == at { front_at += 1 }
    proof pins_through(entries, at)
    prove front_beside(lasting(entries)[..pins.size + 1], entries) == entries.get(front_at)
    end = offset + entry.notice.height
    for_front = if entries.get(front_at) is some(front) {
      shape.gap + front.notice.height
    } else {
      0
    }

    if end + for_front > shape.max_height { break }
    pins.push(slot_at(offset, entry))
    offset = end + shape.gap
  }

  proof no_more_fit(pins.size, lasting(entries).size, entries, shape)
  pins
}

// Chooses the other notices to show, and lays them end to end beyond the pins. A small one never
// jumps ahead of one that doesn't fit.
fn spread_out(pins: [Slot], entries: [Entry], shape: Shape) -> List<Slot> {
  proved require entries.all_distinct(entry => entry.id)
  proved require are_spread(pins, pins_of(entries, shape), shape)
  proved require are_apart(pins) and far_end(pins) <= shape.max_height
  claim is_fresh_fan(result, entries, shape)

  spec pinned = pins_of(entries, shape)

  var slots = copy pins
  for at, entry in entries {
    // Each entry so far has a slot, as a pin or in the pile.
    invariant slots.size == pins.size + pile_beside(pinned, entries[..at]).size

    if slots.size - pins.size == shape.max_shown { break }
    if pins.any(pin => pin.id == entry.id) { continue }
    proof is_next_in_pile(pinned, entries, at)
    if slots.last() is some(previous) {
      slots.push(slot_after(previous.end(), entry, shape) else break)
    } else {
      slots.push(slot_at(0, entry))
    }
  }

  proof fills_the_room(slots, entries, shape)
  slots
}

// Returns none if there's no room for the entry beyond that end.
fn slot_after(end: Size, entry: Entry, shape: Shape) -> Slot? {
  offset = end + shape.gap
  if offset + entry.notice.height <= shape.max_height { slot_at(offset, entry) } else { none }
}

// Returns the slot nearest the edge that's a gap clear of the others and of the pointer, or none if
// there's no room for one.
fn slot_in_hole(slots: [Slot], entry: Entry, shape: Shape, point: Point) -> Slot? {
  proved require are_apart(slots) and Pixels.of(point.y) is not none
  claim if result is some(slot) {
    is_whole(slot, entry) and is_nearest_place(slot, slots, shape, point)
  } else {
    not has_place(slots, entry.notice.height, shape, point)
  }

  height = entry.notice.height
  var offset = clear_of(0, height, point.y, 1, shape)
  for at, slot in slots {
    // This offset is clear of the pointer and of the slots so far.
    invariant is_clear(offset, height, point.y, 1, shape) and every k in 0..at {
      is_clear(offset, height, slots[k].offset, slots[k].height, shape)
    }

    // No place has been passed over.
    invariant every nearer in 0..offset { not is_place(nearer, slots, height, shape, point) }

    offset = clear_of(offset, height, slot.offset, slot.height, shape)
    offset = clear_of(offset, height, point.y, 1, shape)
  }

  if offset + height <= shape.max_height { slot_at(offset, entry) } else { none }
}

// Returns the first offset, from this one on, at which a box is a gap clear of the other box.
fn clear_of(
  offset: Size,
  height: Extent,
  other: Pixels,
  other_height: Extent,
  shape: Shape,
) -> Size {
  if offset + height + shape.gap <= other { return offset }
  max(offset, other + other_height + shape.gap)
}

fn slot_at(offset: Pixels, entry: Entry) -> Slot {
  Slot { id: entry.id, offset, height: entry.notice.height, buttons: entry.notice.buttons }
}

// Tucks the slots that follow the pile's front behind it, cut to its height and without their
// buttons. None sticks out by more than its own height, so that fanning out never makes the pile
// shorter.
fn pile_up(edit slots: List<Slot>, pinned: Size, peek: Pixels) {
  proved require are_apart(slots) and Pixels.of(far_end(slots)) is not none
  claim slots.size == (old slots).size and are_tucked(slots, old slots, pinned, peek)
  claim slots.first_items(pinned + 1) == (old slots).first_items(pinned + 1)
  claim far_end(slots) <= far_end(old slots)
    and every slot in slots { slot.end() <= far_end(slots) }
  claim every i in pinned..slots.size { slots[pinned].offset <= slots[i].offset }
  claim if (old slots).get(pinned) is some(front) {
    far_end(slots) == front.end() + (old slots)[pinned + 1..].sum(slot => min(peek, slot.height))
  }

  height = slots.get(pinned)?.height else return
  for at in pinned + 1..slots.size {
    // Those so far are tucked, and reach no further than they did. The rest are as they were.
    invariant slots.size == (old slots).size and are_tucked(slots[..at], old slots, pinned, peek)
    invariant slots[at - 1].offset + height <= (old slots)[at - 1].end()
    invariant every i, slot in slots { pinned < i < at or slot == (old slots)[i] }

    invariant slots[at - 1].offset
      == slots[pinned].offset + (old slots)[pinned + 1..at].sum(slot => min(peek, slot.height))

    offset = slots[at - 1].offset + min(peek, slots[at].height)
    slots[at] = Slot { id: slots[at].id, offset, height, buttons: [] }
  }
}

// Returns how far the slots will extend once they're piled up.
fn end_when_piled(spread: [Slot], pinned: Size, peek: Pixels) -> Int {
  proved require are_apart(spread) and Pixels.of(far_end(spread)) is not none
  claim result
    == if spread.get(pinned) is some(front) {
      front.end() + spread[pinned + 1..].sum(slot => min(peek, slot.height))
    } else {
      far_end(spread)
    }

  front = spread.get(pinned) else return far_end(spread)
  var end = front.end()
  for at, slot in spread[pinned + 1..] {
    invariant 0 <= end <= spread[pinned + at].end()

    end += min(peek, slot.height)
  }

  end
}
