// Plays generated sessions on a Stack and on a slow, plain model of README.md and NOTES.md. They
// have to agree on all that a caller can see, down to the order of the notices and each pixel.
// The model calls none of the package's code, so that one slip can't change both.
import notices { Button, Ending, Id, Notice, Pace, Placement, Point, Reason, Shape, Stack }
import ./generated {
  Step, busy_session, clicking_session, label_from, notice_from, point_from, shape_from,
}
import ./helpers { at }

data Card {
  id: Id,
  notice: Notice,
  // Among equals, the lowest ticket goes first.
  ticket: Int,
  // What it held when it took that ticket.
  notice_on_ticket: Notice,
  count: Int = 1,
  read_since_renewal: Duration = 0s,
  read_on_ticket: Duration = 0s,
  was_hovered: Bool = false,
  // Whether it has come under the pointer since that last moved.
  is_disarmed: Bool = false,
}

data Frame { id: Id, offset: Int, height: Int, buttons: List<Text>, is_covered: Bool = false }

fn Frame.end(self) -> Int { @offset + @height }

fn Card.frame_at(self, offset: Int) -> Frame {
  Frame { id: @id, offset, height: @notice.height, buttons: @notice.buttons }
}

fn far_end(frames: [Frame]) -> Int { frames.map(frame => frame.end()).max() else 0 }

fn is_lasting(notice: Notice) -> Bool {
  notice.progress is not none or notice.lifetime is :until_dismissed
}

// The lowest class goes first.
fn class_of(notice: Notice) -> (Int, Bool) { (-Int(notice.importance), is_lasting(notice)) }

// Notices are repeats if they have the same one of these.
fn gist(notice: Notice) -> Notice? {
  if notice.progress is not none { return none }

  match notice.merging {
    :by_text => Notice { ..notice, height: 1 }
    :by_key(_) => Notice { ..notice, height: 1, text: "" }
    :kept_apart => none
  }
}

fn have_same_gist(a: Notice, b: Notice) -> Bool { gist(a) is not none and gist(a) == gist(b) }

type Model {
  shape: Shape,
  pace: Pace,
  may_pin: Bool,
  now: Duration = 0s,
  pointer: Point? = none,
  is_visible: Bool = true,
  posts: Int = 0,
  tickets: Int = 0,
  cards: List<Card> = [],
  // The card that each post was merged into, unless that has been replaced since.
  merged_into: Map<Id, Id> = Map(),
  endings: List<Ending> = [],
  frames: List<Frame> = [],
  drawn_width: Int = 0,
  // The furthest that the fan has reached since it opened, or none if it's closed.
  fan_end: Int? = none,
  // How long it is since anything was shown.
  time_empty: Duration = 0s,
}

fn Model.time_for(self, notice: Notice) -> Duration? {
  if is_lasting(notice) { return none }
  if notice.lifetime is :exactly(time) { return time }

  characters = notice.text.size + notice.buttons.join("").size
  to_act = if notice.buttons.is_empty() { 0s } else { @pace.to_act }
  @pace.to_notice + @pace.per_character * characters + to_act
}

fn Model.time_left(self, card: Card) -> Duration? {
  @time_for(card.notice).map(time => time - card.read_since_renewal)
}

fn Model.pile_beside(self, pins: [Card]) -> List<Card> { @cards.filter(card => not pins.has(card)) }

// Starts with all that the setting allows, and gives up the last until the rest fit.
fn Model.pins(self) -> List<Card> {
  var pins = @cards.filter(card => is_lasting(card.notice))
  pins.truncate(@shape.max_pinned)
  while not pins.is_empty() {
    whole = pins + @pile_beside(pins).first_items(1)
    height = whole.sum(card => card.notice.height) + @shape.gap * (whole.size - 1)
    if height <= @shape.max_height { break }
    _ = pins.pop()
  }

  pins
}

// The position of the card that the user is reading.
fn Model.being_read(self) -> Int? {
  if not @is_visible or @fan_end is not none { return none }
  pins = @pins()
  @cards.find_where(card => not pins.has(card))
}

fn Model.is_pointing(self, from: Int, to: Int) -> Bool {
  @pointer is some(point) and 0 <= point.x < @shape.width and from <= point.y < to
}

fn Model.position(self, id: Id) -> Int? { @cards.find_where(card => card.id == id) }

fn Model.take_ticket(edit self) -> Int {
  @tickets += 1
  @tickets
}

fn Model.end(edit self, id: Id, take reason: Reason) -> ignorable Bool {
  index = @position(id) else return false
  if reason is :acted(label) and not @cards[index].notice.buttons.has(label) { return false }
  card = @cards.remove(index)
  @endings.push(Ending { id, notice: card.notice, reason })
  true
}

fn Model.wait(edit self, delay: Duration) {
  if delay <= 0s { return }
  @now += delay
  if @frames.is_empty() { @time_empty += delay }
  front = @being_read() else return
  @cards[front].read_since_renewal += delay
  @cards[front].read_on_ticket += delay
  if @time_left(@cards[front]) is some(left) and left <= 0s { @end(@cards[front].id, :expired) }
}

fn Model.renew(edit self, index: Int, notice: Notice) {
  var card = Card { ..@cards[index], notice, read_since_renewal: 0s }
  has_had_turn = @time_for(card.notice_on_ticket) is some(time) and card.read_on_ticket >= time
  if has_had_turn or class_of(notice) != class_of(@cards[index].notice) {
    card.ticket = @take_ticket()
    card.notice_on_ticket = notice
    card.read_on_ticket = 0s
  }

  @cards[index] = card
}

fn Model.replace(edit self, index: Int) {
  id = @cards[index].id
  @cards[index].count = 1
  @merged_into.retain((_, into) => into != id)
}

fn Model.post(edit self, notice: Notice) -> Id {
  id = Id(@posts)
  @posts += 1
  target = if notice.merging is :by_key(key) {
    @cards.find_where(card => card.notice.merging is :by_key(other) and other == key)
  } else {
    @cards.find_where(card => have_same_gist(notice, card.notice))
  }

  if target is some(index) {
    @endings.push(Ending { id, notice, reason: :merged(@cards[index].id) })
    if have_same_gist(notice, @cards[index].notice) {
      @cards[index].count += 1
    } else {
      @replace(index)
    }

    @merged_into[id] = @cards[index].id
    @renew(index, notice)
  } else {
    ticket = @take_ticket()
    @cards.push(Card { id, notice, ticket, notice_on_ticket: notice })
  }

  id
}

fn Model.update(edit self, id: Id, notice: Notice) -> Bool {
  index = @position(id) else return false
  if @cards[index].notice.text != notice.text { @replace(index) }
  @cards[index].notice.height = notice.height
  if @cards[index].notice != notice { @renew(index, notice) }
  true
}

// The frames of a fan that has just opened.
fn Model.fresh_fan(self) -> List<Frame> {
  pins = @pins()
  cards = pins + @pile_beside(pins).first_items(@shape.max_shown)
  frames = List.filled_by(cards.size, i => {
    cards[i].frame_at(cards[..i].sum(card => card.notice.height + @shape.gap))
  })

  frames.filter(frame => frame.offset == 0 or frame.end() <= @shape.max_height)
}

// Where a notice joins an open fan. If the far end has no room, this tries every pixel.
fn Model.place_for(self, height: Int, reach: Int) -> Int? {
  if reach + @shape.gap + height <= @shape.max_height { return reach + @shape.gap }
  for offset in 0..=@shape.max_height - height {
    from = offset - @shape.gap
    to = offset + height + @shape.gap
    is_taken = @frames.any(frame => frame.offset < to and from < frame.end())
    if not is_taken and not @is_pointing(from, to) { return offset }
  }

  none
}

fn Model.lay_out(edit self) {
  @cards.sort_by(card => (class_of(card.notice), card.ticket))
  if not @frames.is_empty() { @time_empty = 0s }
  drawn_end = far_end(@frames)
  is_on_drawn = @is_pointing(0, drawn_end) and @pointer is some(point) and point.x < @drawn_width
  @drawn_width = @shape.width
  @frames = @frames.filter(frame => not frame.is_covered and @position(frame.id) is not none)
  fan = @fresh_fan()
  front = @pins().size

  // Fanning out moves no notice that was shown whole, even if the pins have just changed.
  would_move = @frames.any(frame => not fan.first_items(front + 1).has(frame))
  if @fan_end is none and is_on_drawn and would_move { @fan_end = drawn_end }

  if @fan_end is some(end) and @is_pointing(0, end) and @time_empty < 500ms {
    for card in @cards {
      index = @frames.find_where(frame => frame.id == card.id) else continue
      if @is_pointing(@frames[index].offset, @frames[index].end()) { continue }
      if card.notice.height <= @frames[index].height {
        @frames[index].buttons = card.notice.buttons
      }
    }

    var reach = end
    for card in @cards {
      arrival = fan.first_where(frame => frame.id == card.id) else continue
      if @frames.any(held => held.id == card.id) { continue }
      offset = @place_for(arrival.height, reach) else break
      @frames.push(Frame { ..arrival, offset })
      reach = max(reach, far_end(@frames))
    }

    @frames.sort_by(frame => frame.offset)
    @fan_end = reach
    if @cards.is_empty() or not @frames.is_empty() { return }
  }

  pile = List.filled_by(fan.size, i => {
    if i <= front { return fan[i] }
    Frame {
      id: fan[i].id,
      offset: fan[front].offset
        + fan[front + 1..i + 1].sum(frame => min(frame.height, @shape.peek)),
      height: fan[front].height,
      buttons: [],
      is_covered: true,
    }
  })

  is_open = @is_pointing(0, far_end(pile))
  @fan_end = if is_open { far_end(fan) } else { none }
  @frames = if is_open { fan } else { pile }
}

fn Model.watch_pointer(edit self, has_moved: Bool) {
  hovered = @frames.filter(frame => @is_pointing(frame.offset, frame.end()))
  for edit card in @cards {
    is_hovered = hovered.any(frame => frame.id == card.id)
    if is_hovered and not card.was_hovered { card.is_disarmed = true }
    if has_moved { card.is_disarmed = false }
    card.was_hovered = is_hovered
  }
}

fn Model.placement(self, frame: Frame) -> Placement {
  card = @cards.first_where(card => card.id == frame.id) else panic("only cards have frames")
  Placement {
    id: card.id,
    notice: card.notice,
    count: card.count,
    offset: frame.offset,
    height: frame.height,
    is_covered: frame.is_covered,
    is_hovered: @is_pointing(frame.offset, frame.end()),
    buttons: frame.buttons.map(label => Button {
      label,
      is_enabled: card.notice.buttons.has(label) and not card.is_disarmed,
    }),
    time_left: @time_left(card),
  }
}

fn Model.next_expiry(self) -> MonotonicTime? {
  at(@now + try @time_left(@cards[try @being_read()]))
}

// Picks one of the first notices in line, or else a recent id, which may be unused or have ended.
fn Model.pick(self, number: u8) -> Id {
  if @cards.get(number % 8) is some(card) and number % 3 != 0 {
    card.id
  } else {
    Id(@posts - number % 8)
  }
}

fn play(edit stack: Stack, edit model: Model, step: Step) {
  now = at(model.now + step.duration())
  pointer = model.pointer
  model.wait(step.duration())
  match step.action {
    :post(number) => expect stack.post(now, notice_from(number)) == model.post(notice_from(number))
    :update(pick, number) => {
      id = model.pick(pick)
      expect stack.update(now, id, notice_from(number)) == model.update(id, notice_from(number))
    }
    :dismiss(pick) => {
      id = model.pick(pick)
      expect stack.dismiss(now, id) == model.end(model.merged_into.get(id) else id, :dismissed)
    }
    :act(pick) => {
      id = model.pick(pick)
      expect stack.act(now, id, label_from(pick)) == model.end(id, :acted(label_from(pick)))
    }
    :point_at(number) => {
      model.pointer = point_from(number)
      stack.move_pointer(now, model.pointer)
    }
    :point_again => stack.move_pointer(now, pointer)
    :leave => {
      model.pointer = none
      stack.move_pointer(now, none)
    }
    :set_visible(is_visible) => {
      model.is_visible = is_visible
      stack.set_visible(now, is_visible)
    }
    :resize(number) => {
      model.shape = shape_from(number, model.may_pin)
      stack.set_shape(now, model.shape)
    }
    :advance => stack.advance(now)
  }

  model.lay_out()
  model.watch_pointer(model.pointer != pointer)
}

const paces = [
  Pace {},
  Pace { to_notice: 500ms, per_character: 500ms, to_act: 0s },
  Pace { to_notice: 3s, per_character: 0s, to_act: 1s },
]

fn compare_session(settings: u8, steps: [Step]) {
  may_pin = each(false, true)
  pace = paces[settings / 3 % paces.size]
  var model = Model { shape: shape_from(settings, may_pin), pace, may_pin }
  var stack = Stack.new(model.shape, model.pace)
  stack.advance(at(0s))
  for i, step in steps {
    play(edit stack, edit model, step)
    expect stack.placements() == model.frames.map(frame => model.placement(frame))
    expect stack.is_fanned_out() == (model.fan_end is not none)
    expect stack.waiting_count() == model.cards.size - model.frames.size
    expect stack.next_expiry() == model.next_expiry()

    // A caller may let the endings gather.
    if i % 5 == 0 or i == steps.size - 1 { expect stack.take_endings() == model.endings.take() }
  }
}

test "a stack agrees with the model in any session" (settings: u8, steps: List<Step>) {
  compare_session(settings, steps)
}

test "a stack agrees with the model in long, busy sessions" (settings: u8, seed: u64) {
  compare_session(settings, busy_session(seed))
}

test "a stack agrees with the model when notices are closed as they come" (
  settings: u8,
  seed: u64,
) {
  compare_session(settings, clicking_session(seed))
}
