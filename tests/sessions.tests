// Plays generated sessions through the public calls. A watcher keeps its own books from what was
// posted and what was drawn, and holds the stack to the rules in NOTES.md after every step.
import notices { Id, Notice, Placement, Point, Reason, Shape, Stack }
import ./generated {
  Action, Step, busy_session, clicking_session, label_from, notice_from, point_from, shape_from,
}
import ./helpers { at, endings }

data Live {
  id: Id,
  notice: Notice,
  count: Int = 1,
  merged: List<Id> = [],
  time_read: Duration = 0s,
}

fn Live.time_left(self) -> Duration? {
  if @notice.progress is not none { return none }
  needed = match @notice.lifetime {
    :until_dismissed => return none
    :exactly(time) => time
    :reading_time => {
      characters = @notice.text.size + @notice.buttons.join("").size
      60ms * characters + if @notice.buttons.is_empty() { 2s } else { 5s }
    }
  }

  needed - @time_read
}

type Watcher {
  stack: Stack,
  shape: Shape,
  may_pin: Bool,
  pointer: Point? = none,
  is_visible: Bool = true,
  now: Duration = 0s,
  posted: List<Id> = [],
  live: List<Live> = [],
  // The endings that this step should report.
  due: List<(Id, Reason)> = [],
  // The furthest that the open fan has been drawn, or 0 if the pile is closed.
  reach: Int = 0,
  // The time of the latest step that began with a notice on show.
  last_shown: Duration = 0s,
  // The notices that have come under the pointer since it last moved.
  disarmed: Set<Id> = Set(),
}

fn Watcher.is_under_pointer(self, placed: Placement) -> Bool {
  @pointer is some(point)
    and 0 <= point.x < @shape.width
    and placed.offset <= point.y < placed.offset + placed.height
}

fn Watcher.end(edit self, id: Id, take reason: Reason) {
  @live.retain(each_live => each_live.id != id)
  @due.push((id, reason))
}

// Counts time only against what the user could have been reading.
fn Watcher.wait(edit self, delay: Duration) {
  if delay <= 0s { return }
  @now += delay
  if not @is_visible or @stack.is_fanned_out() { return }
  for placed in @stack.placements() {
    if placed.is_covered or @is_under_pointer(placed) { continue }
    index = @live.find_where(live => live.id == placed.id) else panic("it's shown, so it's live")
    @live[index].time_read += delay
    if @live[index].time_left() is some(left) and left <= 0s { @end(placed.id, :expired) }
  }
}

fn is_repeat(a: Notice, b: Notice) -> Bool {
  text = if a.merging is :by_key(_) { b.text } else { a.text }
  a.merging is not :kept_apart
    and a.progress is none
    and b == Notice { ..a, text, height: b.height }
}

fn should_merge(a: Notice, b: Notice) -> Bool {
  is_repeat(a, b) or (a.merging is :by_key(_) and a.merging == b.merging)
}

fn Watcher.post(edit self, now: MonotonicTime, notice: Notice) {
  id = @stack.post(now, notice)
  expect not @posted.has(id)
  @posted.push(id)
  if not @live.any(live => should_merge(notice, live.notice)) {
    @live.push(Live { id, notice })
    return
  }

  // Updates can leave several alike, and the post may go to any of them.
  var preview = copy @stack
  reported = endings(edit preview)
  :merged(into) = reported[reported.size - 1].1 else panic("it wasn't merged")
  edit first = @live.first_where(live => live.id == into) else panic("merged into nothing")
  expect should_merge(notice, first.notice)
  first = if is_repeat(notice, first.notice) {
    Live { id: into, notice, count: first.count + 1, merged: first.merged + [id] }
  } else {
    Live { id: into, notice, merged: [id] }
  }

  @due.push((id, :merged(into)))
}

// Picks one of the latest posts, whether or not it has ended.
fn Watcher.pick(self, number: u8) -> Id {
  if @posted.is_empty() {
    Id(-1)
  } else {
    @posted[@posted.size - 1 - number % min(@posted.size, 8)]
  }
}

fn Watcher.perform(edit self, now: MonotonicTime, action: Action) {
  match action {
    :post(number) => @post(now, notice_from(number))
    :update(pick, number) => {
      id = @pick(pick)
      notice = notice_from(number)
      expect @stack.update(now, id, notice) == @live.any(live => live.id == id)
      if edit @live.first_where(live => live.id == id) is some(live) {
        if Notice { ..notice, height: live.notice.height } != live.notice { live.time_read = 0s }
        if notice.text == live.notice.text {
          live.notice = notice
        } else {
          live = Live { id, notice }
        }
      }
    }
    :dismiss(pick) => {
      id = @pick(pick)
      reached = @live.first_where(live => live.id == id or live.merged.has(id))?.id
      expect @stack.dismiss(now, id) == (reached is not none)
      if reached is some(own_id) { @end(own_id, :dismissed) }
    }
    :act(pick) => {
      id = @pick(pick)
      label = label_from(pick)
      has_button = @live.any(live => live.id == id and live.notice.buttons.has(label))
      expect @stack.act(now, id, label) == has_button
      if has_button { @end(id, :acted(label)) }
    }
    :point_at(number) => {
      @pointer = point_from(number)
      @stack.move_pointer(now, @pointer)
    }
    :point_again => @stack.move_pointer(now, @pointer)
    :leave => {
      @pointer = none
      @stack.move_pointer(now, none)
    }
    :set_visible(is_visible) => {
      @is_visible = is_visible
      @stack.set_visible(now, is_visible)
    }
    :resize(number) => {
      @shape = shape_from(number, @may_pin)
      @stack.set_shape(now, @shape)
    }
    :advance => @stack.advance(now)
  }
}

fn Watcher.note_disarming(edit self, before: [Placement]) {
  for placed in @stack.placements() {
    was_hovered = before.any(earlier => earlier.id == placed.id and earlier.is_hovered)
    if @is_under_pointer(placed) and not was_hovered { @disarmed.add(placed.id) }
  }
}

fn Watcher.check_books(edit self) {
  expect endings(edit @stack) == @due.take()
  shown = @stack.placements()
  expect shown.size + @stack.waiting_count() == @live.size and shown.is_empty() == @live.is_empty()
  expect Set.of(shown.map(placed => placed.id)).size == shown.size
  for placed in shown {
    live = @live.first_where(live => live.id == placed.id) else panic("an ended notice is shown")
    expect placed.notice == live.notice and placed.count == live.count
    expect placed.time_left == live.time_left()
    for button in placed.buttons {
      expect button.is_enabled
        == (live.notice.buttons.has(button.label) and not @disarmed.has(placed.id))
    }
  }
}

fn Watcher.check_layout(self) {
  shown = @stack.placements()
  expect shown.all(placed => placed.is_hovered == @is_under_pointer(placed))
  if @stack.is_fanned_out() {
    expect @pointer is not none and shown.all(placed => not placed.is_covered)
    for placed in shown {
      if placed.is_hovered or placed.notice.height > placed.height { continue }
      expect placed.buttons.map(button => button.label) == placed.notice.buttons
    }

    for i in 1..shown.size {
      expect shown[i - 1].offset + shown[i - 1].height <= shown[i].offset
    }
  } else if not shown.is_empty() {
    @check_closed_pile(shown)
  }
}

// The last notice that's whole is the pile's front, unless all that are live are pinned.
fn Watcher.check_closed_pile(self, shown: [Placement]) {
  whole = shown.first_items(shown.count(placed => not placed.is_covered))
  for i, placed in whole {
    expect placed.offset == whole[..i].sum(nearer => nearer.height + @shape.gap)
    expect placed.height == placed.notice.height and not placed.is_covered
    expect placed.buttons.map(button => button.label) == placed.notice.buttons
  }

  pins = whole[..whole.size - 1]
  expect pins.size <= @shape.max_pinned and pins.all(pin => pin.time_left is none)
  front = whole[pins.size]
  pile = @live.filter(live => pins.all(pin => pin.id != live.id))
  expect pile.all(live => Int(live.notice.importance) <= Int(front.notice.importance))
  if @is_visible {
    expect @stack.next_expiry() == front.time_left.map(left => at(@now + left))
  }

  expect shown.size - pins.size <= @shape.max_shown and shown.all(placed => not placed.is_hovered)
  expect shown[whole.size..].all(placed => placed.is_covered and placed.offset >= front.offset)
  expect shown[1..].all(placed => placed.offset + placed.height <= @shape.max_height)
}

// If the pointer has come onto a closed pile, only covered notices have moved.
fn Watcher.check_opening(self, closed: [Placement]) {
  point = @pointer else return
  last = closed.last() else return
  if not (0 <= point.x < @shape.width and 0 <= point.y < last.offset + last.height) { return }
  for placed in closed {
    if placed.is_covered or not @live.any(live => live.id == placed.id) { continue }
    expect @stack.placements().any(
      open => open.id == placed.id and open.offset == placed.offset and open.height == placed.height
    )
  }
}

// Whatever the pointer is on now, if the user could see its face before, hasn't moved.
fn Watcher.check_aim(self, before: [Placement]) {
  for aimed in before {
    if aimed.is_covered or not @is_under_pointer(aimed) { continue }
    if not @live.any(live => live.id == aimed.id) { continue }
    shown = @stack.placements()
    placed = shown.first_where(placed => placed.id == aimed.id) else panic("it was taken away")
    expect placed.offset == aimed.offset and placed.height == aimed.height and placed.is_hovered
    expect placed.buttons.map(button => button.label) == aimed.buttons.map(button => button.label)
  }
}

fn Watcher.fits_beside(self, point: Point, height: Int) -> Bool {
  height <= min(point.y - @shape.gap, @shape.max_height)
    or point.y + 1 + @shape.gap + height <= @shape.max_height
}

// Whether the fan that was open before this step has to be open still, given who is left of it.
fn Watcher.is_fan_held(self, kept: [Placement]) -> Bool {
  point = @pointer else return false
  if not (0 <= point.x < @shape.width and 0 <= point.y < @reach) { return false }
  if not kept.is_empty() { return true }
  shown = @stack.placements()
  @now - @last_shown < 500ms and (shown.is_empty() or @fits_beside(point, shown[0].height))
}

// In a fan that's held open, a second click can only land on a notice that was there already.
fn Watcher.check_arrivals(edit self, before: [Placement]) {
  if not before.is_empty() { @last_shown = @now }
  kept = before.filter(placed => @live.any(live => live.id == placed.id))
  shown = @stack.placements()
  if @is_fan_held(kept) {
    expect shown.all(placed => not placed.is_hovered or kept.any(held => held.id == placed.id))
    expect kept.all(
      held => shown.any(placed => placed.id == held.id and placed.offset == held.offset)
    )
    expect @stack.is_fanned_out()
  } else {
    expect not (shown.is_empty() and @stack.is_fanned_out())
    @reach = 0
  }

  if @stack.is_fanned_out() and shown.last() is some(last) {
    @reach = max(@reach, last.offset + last.height)
  }
}

fn Watcher.play(edit self, step: Step) {
  before = @stack.placements()
  was_closed = not @stack.is_fanned_out()
  drawn_in = @shape
  pointer = @pointer
  delay = step.duration()
  now = at(@now + delay)
  @wait(delay)
  @perform(now, step.action)
  if @pointer == pointer { @note_disarming(before) } else { @disarmed.clear() }
  @check_books()
  @check_layout()
  @check_arrivals(before)

  // A pointer that was beside the pile was on no notice, so a new shape may lay the pins afresh.
  has_pins = drawn_in.max_pinned > 0 or @shape.max_pinned > 0
  if has_pins and @pointer is some(point) and point.x >= drawn_in.width { return }
  if was_closed { @check_opening(before) }
  @check_aim(before)
}

// Once the user looks on and closes only what asks to be closed, everything ends.
fn Watcher.finish(edit self) {
  @play(Step { delay: 0, action: :leave })
  @play(Step { delay: 0, action: :set_visible(true) })
  for _ in 0..@live.size {
    shown = @stack.placements()
    front = shown.last_where(placed => not placed.is_covered) else panic("nothing can be read")
    if front.time_left is some(left) {
      expect @stack.next_expiry() == at(@now + left)
      @wait(left)
      @stack.advance(at(@now))
    } else {
      expect @stack.next_expiry() is none and @stack.dismiss(at(@now), front.id)
      @end(front.id, :dismissed)
    }

    @check_books()
  }

  expect @live.is_empty()
}

fn play_session(steps: [Step]) {
  shape = Shape { max_pinned: each(0, 2) }
  var watcher = Watcher { stack: Stack.new(shape), shape, may_pin: shape.max_pinned > 0 }
  watcher.stack.advance(at(0s))
  for step in steps { watcher.play(step) }
  watcher.finish()
}

test "the rules hold in any session" (steps: List<Step>) { play_session(steps) }

test "the rules hold in long, busy sessions" (seed: u64) { play_session(busy_session(seed)) }

test "the rules hold when notices are closed as they come" (seed: u64) {
  play_session(clicking_session(seed))
}
