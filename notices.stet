// A stack of short on-screen notices that go away by themselves. It draws nothing and reads no
// clock: the caller tells it what happens and when, and asks it what to draw.
//
// Each call that reports an event takes the time of that event. The time since the previous call is
// then counted as things stood during it, however seldom the caller calls. So after a freeze, give
// all the events that queued up the time at which drawing resumes, or notices can expire unseen.

pub module

part rules

// A panic here would take the caller's window down with it.
must only panic explicitly

import ./core/notice
import ./core/pile { Pile, Slot, front_beside, is_among, is_under, pins_of }
import ./core/queue { Entry, Queue }

pub type Notice = notice.Notice
pub type Importance = notice.Importance
pub type Lifetime = notice.Lifetime
pub type Merging = notice.Merging
pub type Pace = notice.Pace
pub type Pixels = notice.Pixels
pub type Extent = notice.Extent
pub type Percent = notice.Percent
pub type Delay = notice.Delay

pub type Id = queue.Id
pub type Reason = queue.Reason
pub type Ending = queue.Ending

pub type Shape = pile.Shape
pub type Point = pile.Point

// In an open fan, a notice keeps the buttons that it last showed while it's under the pointer or
// taller than its box. One of those is disabled if the notice has withdrawn it. All are disabled on
// a notice that's disarmed: one that has come under the pointer since that last moved.
pub data Button { label: Text, is_enabled: Bool }

// A notice to draw. Its box is as wide as the pile, and starts `offset` from the pile's edge.
pub data Placement {
  id: Id,
  notice: Notice,
  // How many posts it stands for, which is 1 until a repeat is merged into it.
  count: Size,
  offset: Pixels,
  // Clip the notice to this, which isn't always its own height.
  height: Extent,
  // Only the far end of a covered notice shows, so draw it as a blank card.
  is_covered: Bool,
  is_hovered: Bool,
  // Draw these, and not the notice's own.
  buttons: List<Button>,
  // This is as of the latest call, and is none for a notice that doesn't expire.
  time_left: Delay?,
}

// The notices of one window. The claims below are grouped as the rules in NOTES.md are, and cite
// their numbers. A claim about just one call is on that call.
pub type Stack {
  queue: Queue,
  pile: Pile,
  // The latest time that any call has given.
  now: MonotonicTime = MonotonicTime.distant_past(),
  is_visible: Bool = true,
  // The notices that have come under the pointer since it last moved. There can be several, since a
  // narrower shape can take one out from under it again.
  disarmed: List<Id> = [],
}
  // ## Endings and counts
  // Rule 1: no ending is lost before it's handed over. Queue claims that each post has just one.
  claim every pub method except [take_endings] { @queue.continues(old @queue) }

  // Only a post uses up an id.
  claim every pub method except [post] { @queue.posts == old @queue.posts }

  // A call that names no notice ends or changes none, but for the time that has passed.
  claim every pub method except [post, update, dismiss, act, take_endings] {
    if (old self).is_arranged() { only_passes_time(old self, self) }
  }

  // Rule 2: only a repeat can carry a count, or other jobs' ids, over to a new text.
  claim every pub method except [post] { @queue.tallies_follow_text(old @queue) }

  // ## Time

  // Rule 4: only reading runs a countdown down, and a notice expires just when that reaches 0.
  claim every pub method except [take_endings] {
    if (old self).is_arranged() {
      counts_only_reading(old self, self) and expires_only_when_read(old self, self)
    }
  }

  // Only a post or an update can start a countdown afresh.
  claim every pub method except [post, update, take_endings] {
    if (old self).is_arranged() {
      every entry in @queue.entries { has_counted_on(old self, self, entry) }
    }
  }

  // Of the events that are given one time, as after a freeze, only the first can expire a notice.
  claim every pub method except [take_endings] {
    if (old self).is_arranged() and @now == old @now {
      every entry in old @queue.entries { not @queue.has_expired(entry.id) }
    }
  }

  // ## Layout

  // Rule 5: the pile is up to date after every call, so it shows a notice if any is live. A new
  // stack is arranged too, so the claims that assume this hold of every caller's stack.
  claim every pub method {
    if (old self).is_arranged() { @is_arranged() }
  }

  // Rule 8: a fan that's held open takes in all that it can. Any other pile is laid afresh.
  claim every pub method except [take_endings] {
    if @pile.holds_open(old @pile, @now, @queue.entries) {
      @pile.extends(old @pile, @queue.entries)
    } else {
      @pile.is_laid_afresh(@queue.entries)
    }
  }

  // Only an expiry beside a pin can keep a closed pile from being laid afresh.
  claim every pub method {
    if (old self).is_arranged()
        and old @pile.reach is none
        and @pile.holds_open(old @pile, @now, @queue.entries) {
      old @pile.pinned > 0 and @queue.entries.size < old @queue.entries.size
    }
  }

  // ## The pointer

  // Rule 9: the notice under the pointer keeps its box and its button labels.
  claim every pub method except [take_endings] {
    if (old self).is_arranged() { holds_aim(old self, self) }
  }

  // Rule 11: nothing moves or resizes a box in an open fan.
  claim every pub method { @pile.keeps_boxes(old @pile, @now, @queue.entries) }

  // Rule 12: the second click of a double click doesn't land on a notice that has just joined.
  claim every pub method { @pile.spares_pointer(old @pile, @now, @queue.entries) }

  // An empty fan waits for that click from the call that emptied it, whatever calls follow.
  claim every pub method { @pile.dates_emptying(old @pile, @now) }

  // Rule 13: a notice is disarmed from when it comes under a resting pointer until that moves.
  claim every pub method { disarms_until_moved(old self, self) }

  // So a click that was meant for the app presses no button, however a notice came under it.
  claim every pub method { offers_no_stray_click(old self, self) }

  // ## What the caller has set

  // Each of these changes only by its own call, and the pace never does.
  claim every pub method except [move_pointer] { @pile.pointer == old @pile.pointer }
  claim every pub method except [set_visible] { @is_visible == old @is_visible }
  claim every pub method except [set_shape] { @pile.shape == old @pile.shape }
  claim every pub method { @queue.pace == old @queue.pace }

// Makes an empty stack, in a window that's visible.
pub fn Stack.new(shape: Shape = Shape {}, pace: Pace = Pace {}) -> Stack {
  claim result.is_arranged() and result.queue.posts == 0
  claim result.pile.shape == shape and result.queue.pace == pace
  claim result.is_visible and result.pile.pointer is none and result.disarmed.is_empty()
  claim result.now == MonotonicTime.distant_past()

  Stack { queue: Queue.new(pace), pile: Pile.new(shape) }
}

// Adds a notice. Its id will be in exactly one ending. If it repeats one that's shown or waiting,
// or has its key, it ends at once as merged. That one takes its contents, and its countdown starts
// again. A repeat adds to its count, and any other post replaces it, with a count of 1.
pub fn Stack.post(edit self, now: MonotonicTime, take posted: Notice) -> ignorable Id {
  claim @now == max(old @now, now)
  claim Int(result) == old @queue.posts and @queue.posts == old @queue.posts + 1

  // Rule 2: it's merged just if it repeats a notice or has its key, and only a repeat is counted.
  claim if (old self).is_arranged() { only_posts(old self, self, result, old posted) }

  // Rule 3: a job has one notice, so a post never adds a second with the same key.
  claim every key: Text {
    @queue.count_with_key(key) <= max((old @queue).count_with_key(key), 1)
  }

  // The only countdown that starts is this notice's, or that of the one that it was merged into.
  claim if (old self).is_arranged() {
    every entry in @queue.entries {
      has_counted_on(old self, self, entry)
        or entry.id == result
        or @queue.endings.last()
          == Ending { id: result, notice: old posted, reason: :merged(entry.id) }
    }
  }

  @pass_time(now)
  id = @queue.post(posted)
  @arrange_and_disarm()
  id
}

// Changes a notice's contents, as when an upload advances or finishes. It keeps its id, and its
// countdown starts again unless only its height is new. A new text replaces it: its count becomes
// 1, and the ids that were merged into it no longer dismiss it. An update never merges. Returns
// false if that post has ended, even as merged, so post any outcome that the user has to see.
pub fn Stack.update(edit self, now: MonotonicTime, id: Id, take updated: Notice) -> Bool {
  claim @now == max(old @now, now)
  claim if (old self).is_arranged() {
    result == (old self).live_at(@now).any(entry => entry.id == id)
      and only_updates(old self, self, id, old updated)
  }

  // No other notice's countdown starts afresh.
  claim if (old self).is_arranged() {
    every entry in @queue.entries { has_counted_on(old self, self, entry) or entry.id == id }
  }

  @pass_time(now)
  is_live = @queue.update(id, updated)

  // These steps, and the two below, spare the claims on Stack a long search here.
  prove @queue.tallies_follow_text(old @queue)
  prove if (old self).is_arranged() { counts_only_reading(old self, self) }
  prove if (old self).is_arranged() { expires_only_when_read(old self, self) }
  @arrange_and_disarm()
  prove @is_arranged()
  prove @pile.keeps_boxes(old @pile, @now, @queue.entries)
  is_live
}

// Ends a notice, whether it's shown or waiting. The id of a post that was merged into it will do,
// unless it has been replaced since, but the ending has its own. Returns whether it ended one.
pub fn Stack.dismiss(edit self, now: MonotonicTime, id: Id) -> ignorable Bool {
  claim @now == max(old @now, now)
  claim if (old self).is_arranged() {
    if queue.standing_for((old self).live_at(@now), id) is some(own_id) {
      result and only_ends(old self, self, own_id, :dismissed)
    } else {
      not result and only_passes_time(old self, self)
    }
  }

  @pass_time(now)
  has_ended = @queue.dismiss(id)
  @arrange_and_disarm()
  has_ended
}

// Ends a notice because one of its buttons was pressed. Returns false if it has ended already, or
// has no such button. Do the button's work when its ending comes, so that it's done only once.
pub fn Stack.act(edit self, now: MonotonicTime, id: Id, label: Str) -> ignorable Bool {
  claim @now == max(old @now, now)
  claim if (old self).is_arranged() {
    result
        == (old self).live_at(@now).any(entry => entry.id == id and entry.notice.buttons.has(label))
      and if result {
        only_ends(old self, self, id, :acted(label))
      } else {
        only_passes_time(old self, self)
      }
  }

  @pass_time(now)
  has_ended = @queue.act(id, label)
  @arrange_and_disarm()
  has_ended
}

// Says that time has passed and nothing else has happened.
pub fn Stack.advance(edit self, now: MonotonicTime) {
  claim @now == max(old @now, now)

  @pass_time(now)
  @arrange_and_disarm()
}

// Says where the pointer is, or with none, that it has left the window or a finger has lifted.
// Reporting the same point again isn't a move, so a notice that's disarmed stays so.
pub fn Stack.move_pointer(edit self, now: MonotonicTime, pointer: Point?) {
  claim @now == max(old @now, now) and @pile.pointer == pointer
  claim if (old self).is_arranged() { keeps_pins_and_front(old self, self) }

  // Rule 10: fanning out moves no notice that was shown whole, even one that has just lost its pin.
  claim if (old self).is_arranged() and @pile.comes_onto(old @pile) {
    @pile.keeps_whole(old @pile, @queue.entries)
  }

  @pass_time(now)
  @arrange_and_disarm_for(@pile.shape, pointer)
}

// Says whether the user can see the window. No countdown runs while they can't.
pub fn Stack.set_visible(edit self, now: MonotonicTime, is_visible: Bool) {
  claim @now == max(old @now, now) and @is_visible == is_visible

  @pass_time(now)
  @is_visible = is_visible
  @arrange_and_disarm()
}

// Changes the pile's measurements, as when the window is resized.
pub fn Stack.set_shape(edit self, now: MonotonicTime, shape: Shape) {
  claim @now == max(old @now, now) and @pile.shape == shape

  @pass_time(now)
  @arrange_and_disarm_for(shape, @pile.pointer)
}

// Returns the notices to draw, nearest the edge first. Paint them in reverse, so that the front one
// ends up on top.
pub fn Stack.placements(self) -> List<Placement> {
  spec pins = pins_of(@queue.entries, @pile.shape)

  claim result.size == @pile.slots.size
  claim every i, placed in result { is_drawn_as(@pile.slots[i], placed) }
  claim every placed in result { @queue.entries.any(entry => has_contents_of(entry, placed)) }

  // Rule 13: a button is enabled just if its notice has it now, and isn't disarmed.
  claim every placed in result {
    every button in placed.buttons {
      button.is_enabled
        == (placed.notice.buttons.has(button.label) and not @disarmed.has(placed.id))
    }
  }

  claim every i, placed in result {
    placed.is_covered == (i > @pile.pinned and @pile.reach is none)
      and placed.is_hovered == is_under(@pile.pointer, @pile.shape, @pile.slots[i])
  }

  // Rule 4: time never counts against a notice that's drawn as covered or hovered.
  claim every placed in result {
    if placed.is_covered or placed.is_hovered { not @is_readable(placed.id) }
  }

  // Nobody has to leave the fan to get the buttons of a notice that fits its box.
  claim if @is_arranged() {
    every placed in result {
      if placed.notice.height <= placed.height and not placed.is_covered and not placed.is_hovered {
        placed.buttons.map(button => button.label) == placed.notice.buttons
          and (@disarmed.has(placed.id) or placed.buttons.all(button => button.is_enabled))
      }
    }
  }

  // Rule 7: each pin is drawn whole, and nothing is drawn on it.
  claim if @is_arranged() and @pile.reach is none {
    pins.size <= result.size and every i, pin in pins {
      is_drawn_whole(pin, result[i]) and every j in i + 1..result.size {
        result[i].offset + result[i].height <= result[j].offset
      }
    }
  }

  // Rule 7: pins keep no news away. The first of the others is drawn whole, and is being read.
  claim if @is_arranged()
      and @pile.reach is none
      and front_beside(pins, @queue.entries) is some(front) {
    result.get(pins.size) is some(placed)
      and is_drawn_whole(front, placed)
      and @is_readable(front.id) == @is_visible
  }

  // Rule 6: only a pin can be more important than the pile's front.
  claim if @is_arranged() and @pile.reach is none {
    every entry in @queue.entries {
      is_among(entry, pins)
        or (result.get(pins.size) is some(front)
          and Int(entry.notice.importance) <= Int(front.notice.importance))
    }
  }

  List.filled_by(@pile.slots.size, index => @placement(index))
}

// Whether the pile is open. A fan stays open for up to 500 ms after its last notice has ended, with
// nothing to draw. That needs no timer, since the next call will see that it's over.
pub fn Stack.is_fanned_out(self) -> Bool {
  claim result == (@pile.reach is not none)

  @pile.is_fanned_out()
}

// Returns how many notices aren't shown for lack of room, as for a "3 more" label.
pub fn Stack.waiting_count(self) -> Size {
  claim result + @pile.slots.size == @queue.entries.size

  Size.of(@queue.entries.size - @pile.slots.size) else panic("only live notices are shown")
}

// Returns the endings since this was last called, oldest first.
pub fn Stack.take_endings(edit self) -> List<Ending> {
  claim result == old @queue.endings
    and @queue.endings.is_empty()
    and @queue.collected == old @queue.collected + result
  claim @queue.entries == old @queue.entries
    and identical(self, Stack { ..old self, queue: @queue })

  @queue.take_endings()
}

// Returns when to call `advance` if nothing else happens first, or none if nothing would ever
// expire.
pub fn Stack.next_expiry(self) -> MonotonicTime? {
  claim if @is_arranged() {
    every due: MonotonicTime {
      (result == due)
        == @queue.entries.any(entry => @is_readable(entry.id) and entry.time_left == due - @now)
    }
  }

  // A caller who sleeps until then misses no expiry, and isn't woken for nothing.
  claim if @is_arranged() {
    every time: MonotonicTime {
      (result is some(due) and due <= time) == (@endings_at(time) != @queue.endings)
    }
  }

  left = try @queue.get(try @being_read())?.time_left
  if left <= MonotonicTime.distant_future() - @now { @now + left } else { none }
}

// The package's only two explicit panics are in these calls, and no caller's stack can reach them.
// Nothing calls this function, which is only here to state that.
fn can_be_drawn(stack: Stack) {
  proved require stack.is_arranged()
  claim never panics

  proof pigeonhole(stack.pile.slots, slot => slot.id, stack.queue.entries.map(entry => entry.id))
  _ = stack.placements()
  _ = stack.waiting_count()
}

// Returns the one notice that time counts against, if there is one.
fn Stack.being_read(self) -> Id? {
  if @is_visible { @pile.front() } else { none }
}

// Events from different sources can arrive out of order, so a time that's past means "no later".
fn Stack.pass_time(edit self, now: MonotonicTime) {
  claim identical(self, Stack { ..old self, queue: @queue, now: max(old @now, now) })
  claim @queue.continues(old @queue) and @queue.posts == old @queue.posts
  claim every entry in @queue.entries {
    any was in old @queue.entries {
      was.id == entry.id and was.notice == entry.notice and was.tally == entry.tally
    }
  }

  claim every key: Text {
    @queue.count_with_key(key) <= (old @queue).count_with_key(key)
  }

  claim if (old self).is_arranged() { only_passes_time(old self, self) }
  claim if (old self).is_arranged() {
    expires_only_when_read(old self, self)
      and every entry in @queue.entries { has_counted_on(old self, self, entry) }
  }

  claim if (old self).is_arranged() and @queue.entries.size == old @queue.entries.size {
    @is_arranged()
  }

  proof queue.none_in_line_has_expired(@queue)
  if now <= @now { return }
  if @being_read() is some(id) {
    spec before = @queue.entries

    @queue.count_down(id, now - @now)
    proof {
      if @pile.shows(before)
          and @queue.entries.size == before.size
          and before.find_where(entry => entry.id == id) is some(at)
          and before[at].notice.expires() {
        pile.reading_moves_nothing(@pile, before, at, @queue.entries[at])
      }
    }
  }

  @now = now
}

fn Stack.arrange_and_disarm(edit self) { @arrange_and_disarm_for(@pile.shape, @pile.pointer) }

// Brings the pile up to date, and disarms any notice that this puts under a resting pointer. The
// user wasn't aiming at it, so its buttons mustn't catch their click.
fn Stack.arrange_and_disarm_for(edit self, shape: Shape, pointer: Point?) {
  claim disarms_until_moved(old self, self) and holds_aim(old self, self)

  has_moved = pointer != @pile.pointer
  was_hovered = @pile.hovered()
  @pile.arrange(@now, @queue.entries, shape, pointer)
  if has_moved {
    @disarmed.clear()
  } else if @pile.hovered() is some(id) and id != was_hovered {
    @disarmed.retain(other => @queue.get(other) is not none)
    @disarmed.push_unique(id)
  }
}

fn Stack.placement(self, index: Int) -> Placement {
  require 0 <= index < @pile.slots.size

  slot = @pile.slots[index]
  entry = @queue.get(slot.id) else panic("the pile is arranged after each change to the queue")
  Placement {
    id: slot.id,
    notice: entry.notice,
    count: entry.tally.count,
    offset: slot.offset,
    height: slot.height,
    is_covered: @pile.is_covered(index),
    is_hovered: @pile.is_hovered(slot),
    buttons: slot.buttons.map(label => Button {
      label,
      is_enabled: entry.notice.buttons.has(label) and not @disarmed.has(slot.id),
    }),
    time_left: entry.time_left,
  }
}
