// The lemmas about a whole pile.

part of pile

// A whole notice would move just if its slot isn't among a fresh fan's pins and front.
proof fn moves_as_stated(pile: Pile, spread: [Slot], entries: [Entry], shape: Shape) {
  require is_fresh_fan(spread, entries, shape)

  spec whole = spread.first_items(pins_of(entries, shape).size + 1)

  claim pile.has_one_to_move(entries, shape)
    == pile.uncovered().any(slot => not whole.has(slot) and slot.is_live(entries))
  claim if are_pins_and_front(pile.uncovered(), entries, shape) { pile.uncovered() == whole }

  prove are_spread(
    whole,
    shown_of(entries, shape).first_items(pins_of(entries, shape).size + 1),
    shape,
  )
}

// A countdown that runs down, and doesn't end, changes neither the pins nor the front.
pub proof fn reading_moves_nothing(pile: Pile, entries: [Entry], at: Int, later: Entry) {
  require 0 <= at < entries.size and pile.shows(entries)
  require later.id == entries[at].id
    and later.notice == entries[at].notice
    and later.notice.expires()
  claim pile.shows(entries.with_item_at(at, later))

  after = entries.with_item_at(at, later)
  prove every count in 0..=lasting(entries).size {
    can_pin(count, after, pile.shape) == can_pin(count, entries, pile.shape)
  } by {
    front_is_alike(lasting(entries)[..count], entries, at, later)
  }
}

// Nor does it change which notice would be the front beside any given pins.
proof fn front_is_alike(pins: [Entry], entries: [Entry], at: Int, later: Entry) {
  require 0 <= at < entries.size
  require later.id == entries[at].id and later.notice == entries[at].notice

  spec was = front_beside(pins, entries)
  spec now = front_beside(pins, entries.with_item_at(at, later))

  claim now?.id == was?.id and now?.notice == was?.notice
}
