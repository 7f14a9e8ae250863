// Chooses which notices to pin and to show, and lays them out as a fresh fan: one that has just
// opened. A closed pile is made from that, and an open fan takes its arrivals from it.

part of pile

// Lays lasting notices end to end from the edge, in the order of the line, for as long as each
// leaves room for the notice that would then be the pile's front.
fn pin_lasting(entries: [Entry], shape: Shape) -> List<Slot> {
  proved require entries.all_distinct(entry => entry.id)
  claim are_spread(result, pins_of(entries, shape), shape)
  claim are_apart(result) and far_end(result) <= shape.max_height

  var pins = List<Slot>(), offset = 0, front_at = 0
  for at, entry in entries {
    // The lasting entries so far are all pinned.
    invariant lasting(entries[..at]) == lasting(entries)[..pins.size]
    invariant are_spread(pins, lasting(entries)[..pins.size], shape)
    invariant offset == fan_offset(lasting(entries)[..pins.size], shape)

    // They fit beside the pile's front.
    invariant pins.is_empty() or can_pin(pins.size, entries, shape)

    // The front is the first entry that expires, or the next in line if there's been none.
    invariant 0 <= front_at <= at and every i in 0..front_at { not entries[i].notice.expires() }
    invariant front_at == at or entries[front_at].notice.expires()

    if pins.size == shape.max_pinned { break }
    if entry.notice.expires() { continue }
    if front_at == at { front_at += 1 }
    proof pins_through(entries, at)
    prove front_beside(lasting(entries)[..pins.size + 1], entries) == entries.get(front_at)
    end = offset + entry.notice.height
    for_front = if entries.get(front_at) is some(front) {
      shape.gap + front.notice.height
    } else {
      0
    }

    if end + for_front > shape.max_height { break }
    pins.push(slot_at(offset, entry))
    offset = end + shape.gap
  }

  proof no_more_fit(pins.size, lasting(entries).size, entries, shape)
  pins
}

// Chooses the other notices to show, and lays them end to end beyond the pins. A small one never
// jumps ahead of one that doesn't fit.
fn spread_out(pins: [Slot], entries: [Entry], shape: Shape) -> List<Slot> {
  proved require entries.all_distinct(entry => entry.id)
  proved require are_spread(pins, pins_of(entries, shape), shape)
  proved require are_apart(pins) and far_end(pins) <= shape.max_height
  claim is_fresh_fan(result, entries, shape)

  spec pinned = pins_of(entries, shape)

  var slots = copy pins
  for at, entry in entries {
    // Each entry so far has a slot, as a pin or in the pile.
    invariant slots.size == pins.size + pile_beside(pinned, entries[..at]).size

    if slots.size - pins.size == shape.max_shown { break }
    if pins.any(pin => pin.id == entry.id) { continue }
    proof is_next_in_pile(pinned, entries, at)
    if slots.last() is some(previous) {
      slots.push(slot_after(previous.end(), entry, shape) else break)
    } else {
      slots.push(slot_at(0, entry))
    }
  }

  proof fills_the_room(slots, entries, shape)
  slots
}
