# notices
A Stet package for the small boxes that announce a saved file or a failed upload, and go away by
themselves. It chooses which to show, merges repeats under a count, updates progress in place, can pin
lasting notices in view, and runs a countdown only while its notice can be read. It draws nothing and
reads no clock: you tell it what happened and when, and it tells you where each notice goes and why each
one left.

Add it to your project with `stet add PATH/TO/THIS/FOLDER ui/notices`.

```stet
import ui/notices { Notice, Point, Stack }

fn main() {
  var stack = Stack.new()
  now = Clock.monotonic()
  failed = stack.post(now, Notice { text: "Upload failed", height: 64, buttons: ["Retry"] })
  stack.post(now, Notice { text: "Saved", height: 40 })
  stack.post(now, Notice { text: "Saved", height: 40 })

  stack.move_pointer(now + 1s, Point { x: 300, y: 50 })  // The pile fans out.
  stack.act(now + 60s, failed, "Retry")  // It was hovered, so it's still there.

  for placed in stack.placements() {
    Console.print("{placed.notice.text} ×{placed.count} at {placed.offset}")  // Saved ×2 at 72
  }

  for ending in stack.take_endings() {
    if ending.reason is :acted(label) { Console.print("{label}: {ending.notice.text}") }
  }
}
```

demo/main.stet plays a longer session, and prints each step.

## Using it
Report each event with its time. After each, handle `take_endings()`, draw `placements()`, and set
one timer to call `advance` at `next_expiry()`. Calling `advance` on every frame works too. Report any
pending events before you advance, since time that has been counted isn't given back.

**After a freeze,** give all the events that queued up one time: that at which drawing resumes. The package
can't know what was drawn, so with their own times, one notice after another could expire unseen. This has a
limit: the freeze still counts against the notice that was in front. That one can still expire, even if a
hover or a press of its button is among the queued events.

| Call | What it does |
|-|-|
| `Stack.new(shape, pace)` | Makes a stack. `Shape` has the pile's measurements and the most notices to pin, and `Pace` the reading speed. Both have defaults. |
| `post(now, notice)` | Adds a notice, and returns its id. |
| `update(now, id, notice)` | Changes its contents. Returns false if it has ended, even as merged, so that you can post the outcome instead. |
| `dismiss(now, id)`, `act(now, id, label)` | End it, by closing it or by one of its buttons. `dismiss` also takes a merged id. |
| `move_pointer(now, point)` | Says where the pointer is. Pass `none` when it leaves the window, or a finger lifts. |
| `set_visible(now, is_visible)` | Says whether the user can see the window. |
| `set_shape(now, shape)` | Changes the measurements, as when the window is resized, or the most to pin. |
| `advance(now)` | Says that only time has passed. |
| `placements()` | Returns the notices to draw, nearest the edge first. Paint them in reverse. |
| `take_endings()` | Returns who left and why: `:expired`, `:dismissed`, `:acted(label)` or `:merged(into)`. |
| `next_expiry()`, `waiting_count()`, `is_fanned_out()` | Say when to call again, how many aren't shown, and whether the pile is open. |

**Coordinates** are the pile's own. `x` is from its left side, and `y` and `offset` are from the edge
that it grows away from. If that edge is at `top`, draw a box at `top + offset`, and pass
`y: mouse_y - top`. If it's at `bottom`, draw at `bottom - offset - height`, and pass
`y: bottom - 1 - mouse_y`.

**Order.** `:urgent` goes before `:normal`, and that before `:low`. At each importance, those that expire
go before those that don't. Notices that are alike in both ways are *equals*, and the oldest goes first.
Up to three are shown, the front one covering the others, and the rest wait.

**Time.** Only the pile's front counts down. It gets 2 s, plus 60 ms a character, plus 3 s if it has
buttons, unless its `lifetime` is `:exactly(time)` or `:until_dismissed`. One that has `progress` has
no countdown until an update, or a post with its key, takes that away.

**Pins.** A *lasting* notice is one that doesn't expire: it has `progress`, or stays `:until_dismissed`.
Set the shape's `max_pinned`, which is 0 by default, to keep up to that many in view while the news passes
beside them.

```stet
var stack = Stack.new(Shape { max_pinned: 2 })
stack.post(now, Notice { text: "Offline", height: 40, importance: :urgent, lifetime: :until_dismissed })
stack.post(now, Notice { text: "Deleted a", height: 40, buttons: ["Undo"] })
// "Offline" is pinned at 0. "Deleted a" is whole at 48, and counts down.
```

Lasting notices are pinned strictly in the order of the line, and lie whole from the edge outward, a `gap`
apart. All the others make up the pile, which begins a `gap` beyond them. Pins don't count toward
`max_shown` or as waiting, but they do take up height. Only as many are pinned as fit within `max_height`
together with the pile's front, which may be none. Every call settles this afresh.

Pinning has a limit: a lasting notice that gets no pin, for lack of pins or of height, is in the pile like
any other. There it can still cover less important news, for as long as it lasts.

**Repeats.** A notice with the same text, importance, buttons, lifetime and `merging` as a live one is merged
into it, and adds to its count. Progress is never a repeat. Set `merging` to `:kept_apart` if each post needs
its own button, as an Undo may.

**Keys.** Set `merging` to `:by_key(key)` to make one notice of a job or a status. Such a post is merged into
the first in line with that key, whatever else differs, and gives it its contents. If only the text or the
height differs, and there's no progress, it's a repeat. Otherwise it *replaces* the notice, whose count
becomes 1.

Keys have a limit: the package can't tell a second saved file from a new status. So a lasting "Syncing" and
then a lasting "Sync failed" with the same key say "Sync failed" with a count of 2. To change a status's text
and have a count of 1, use `update`.

**Updates.** An update that changes the text replaces the notice too: its count becomes 1, and earlier merged
ids no longer dismiss it. Any other update keeps both. An update never merges, so it can leave two notices
with one key.

**Merged ids.** Dismissing a merged post's id dismisses the notice that it was merged into, unless that has
since ended or been replaced. The one new ending has the notice's own id. `update` and `act` fail for a merged
id, so that one job's outcome can't overwrite another's. A notice keeps each such id, 8 bytes apiece, until it
ends or is replaced. Posting a repeat doesn't get slower as the count grows.

**The fan.** With the pointer on the pile, it fans out and all countdowns stop. Until the pointer
leaves, nothing in it moves: a notice that ends leaves a hole, and a new one goes at the far end. If it
doesn't fit there, it takes the *place* nearest the edge: an offset at which it ends within `max_height`,
and is at least `gap` clear of every shown notice and of the pointer, which counts as one pixel high.
With no place it waits, and joins at the first call that gives it one, even a move of the pointer.

Pins and pile open as one fan, when the pointer is anywhere from the edge to the far end of what's shown.
A pin that's gained or lost in an open fan moves nothing until the fan is over, and gives no head start in
joining it.

**New buttons.** In an open fan, a notice shows its latest buttons as promptly as its text, in the order
given. Its box keeps its offset and height, even if the notice is now shorter. There are two limits. Under
either, the notice keeps the buttons that it last showed, with any withdrawn ones disabled:
- A notice that's taller than its box would have its new buttons clipped. They wait until it fits again, or
  the fan is over.
- The notice under the pointer never changes its buttons, so that Cancel can't turn into Delete just before
  a click. They wait until the pointer is off its box. A gap or another notice of the fan will do.

**Disarmed notices.** A closed pile that grows or widens, or one that starts again, can bring a notice under
a pointer that hasn't moved. That notice is *disarmed* until the pointer next moves: its buttons are all
disabled, so that a click which was meant for the app can't press one. Reporting the same point again isn't a move. `act` still
succeeds, as for a keyboard shortcut, so it's up to you to ignore a click on a disabled button.

**Double clicks.** A fan whose last notice ends stays open with its holes, so the next notice joins it
clear of the pointer, and a second click hits nothing. If none joins, it's over after 500 ms, or as soon
as the pointer leaves it, and the next notice starts a new pile at the edge. Meanwhile it counts as fanned
out, and needs no timer. A double click can still hit two notices in two ways:
- If the fan shows nothing, and has no place for the first in line, the pile starts again at the edge,
  even under the pointer. If the pointer is resting, the notice there is disarmed.
- A finger that lifts between two taps has left the fan, so the pile closes up before the second tap. The
  same goes for a mouse that slips off the fan.

A call can take time in proportion to the number of live notices, times the number that are shown. With
three shown and 10,000 waiting, a post or an expiry takes 20 to 50 µs. With two pins from the back of that
line, it takes about 20 µs more.

## What's proved
These hold of the calls that you make, after any sequence of them, and for any `Shape` and `Pace`.
A notice is *live* until it ends, and *the line* is the live notices in the order given above. One is *drawn
whole* if it's uncovered, at its full height and with its buttons.

Three things are up to you. Give a stack only its own ids, since another stack's can name the wrong notice.
Report events in order: a late one counts as happening at the latest time given so far, so a hover or a
hiding that's reported late doesn't get its time back. And after a freeze, give the queued events one time,
since whatever a call leaves in front is taken to be on the screen.

**Endings**
- Every posted notice is either still live or has exactly one ending, which is handed over once.
- `dismiss` succeeds exactly when the id is a live notice's own, or was merged into a live one that hasn't
  been replaced since. `act` succeeds exactly when it's a live notice's own, and that has the button. Each then
  ends just that notice, under its own id and for that reason. Nothing else ends a notice but an expiry or a
  merge.

**Time**
- A notice gets the time that its `lifetime` and your pace call for.
- A countdown goes down by exactly the time that its notice was at the front of a closed pile in a
  visible window. So time spent waiting, covered, hovered or hidden never counts. Only a merge into or an
  update of that same notice starts it afresh.
- A notice expires at the first call by which its time is used up, and never sooner. Of several calls
  with one time, only the first can expire a notice.
- `next_expiry` is the first time at which a call would expire a notice. It's none exactly when no
  countdown is running, or the one that is outlasts the clock.

**Repeats, updates and order**
- A post is merged exactly when it repeats a live notice or has its key. The first such in line takes its
  contents, and counts one more for a repeat, or else just one. The post itself ends at once, so to update or
  act, use the id in `:merged(into)`.
- A notice never keeps more merged ids than its count.
- Posting never adds a second live notice with the same key.
- `update` returns whether the id is a live notice's own, and if so changes its contents. With a new text it
  has a count of 1 and no merged ids, and otherwise it keeps both. Its countdown starts again if anything but
  its height has changed.
- A new notice lines up behind its equals. The time that it has then is its *turn*, which only reading uses up.
- A merge or an update keeps a notice's place in line, unless it restarts the countdown after the turn is
  used up, changes the importance, or changes whether the notice expires. Then it lines up again, with a
  new turn.
- No call changes the other notices' contents, counts or order.
- While the pile is closed, no live notice but a pinned one is more important than the pile's front.

**Pins**
- The pins are the first lasting notices in line: the most, up to `max_pinned`, that fit together with the
  notice that would then be the pile's front.
- Unless the fan is open, each pin is drawn whole with its buttons, and nothing overlaps it.
- Unless the fan is open, the first in line that isn't pinned is drawn whole, and counts down if it expires
  and the window is visible.

**Layout**
- Gaining or losing a pin, or showing new buttons, ends nothing, and changes no notice's count, time left,
  turn or place in line. An update that brings them about does what any update does, so one that changes
  the buttons starts the countdown again.
- In an open fan, the notice under the pointer keeps its position, its height and its button labels until
  it ends or the pointer is no longer on it. The others keep their position and height while the pointer is
  anywhere on the fan, whatever happens to their buttons.
- Each of those others has its latest buttons, in order, if it fits its box. One that's taller keeps the
  labels that it last showed.
- A button is enabled exactly when its notice has that button now, and isn't disarmed. It's disarmed
  exactly when it has come under the pointer since the call that last moved that.
- Moving the pointer onto the pins or the pile moves no live notice that was drawn whole, and notices in a
  fan never overlap. The covered ones do move as it opens, even if the pointer is on one's strip.
- The pile is fanned out whenever the pointer is on a notice or a gap between two, and never while it's
  outside the fan. A closed pile opens only if the pointer is on it, its pins or their gaps, and not where
  only its fan would reach.
- A closed pile, or a fan that has just opened, shows the pins and then the first of the others in line,
  as many as the shape has room for, spaced by your `peek` or `gap`. There's one exception. If the front
  expires in the call that brings the pointer, and that would move a pin, the fan opens around the pins as
  they were drawn, and takes in the others as an open fan does.
- An open fan takes in the notices that would be shown if it were closed, pinned or not, in the order of the
  line. Each goes at the far end if it fits there, and otherwise at the place nearest the edge. If one has no
  place, it waits, however urgent it is, and so do those behind it. The fan grows just enough to cover those
  that join.
- No notice joins an open fan under the pointer, and its joining moves no other. Once a fan is over, though,
  a new pile can open under the pointer in that very call.
- A fan that shows nothing is over exactly when a call finds the pointer off it, 500 ms gone since the
  call that emptied it, or no place in it for the first in line.
- While any notice is live, at least one is shown, even if it's taller than `max_height`.
- Each placement is of a different live notice, and has its contents, count and time left, and the right
  covered, hovered and enabled flags. `waiting_count` is the number of the others.

**Panics.** No index or sum in the package's own code can fail, and neither of its two explicit panics
can be reached. The exceptions are the counts of posts and of repeats, which are checked at run time and
would panic past 2^56. Your own code panics if it puts a value out of range in a `Notice`, `Shape` or `Pace`,
such as a height of 0 or a progress of 101.

The proofs assume the claims of Stet's standard library and of its `unicode` package.

## What's only tested
- That characters are counted as a person sees them, and the default shape and pace.
- That over a whole session every notice does end once it's read or closed, and that one which keeps
  repeating lets its equals through. The proofs cover each call on the way.
- That a repeat is no slower after 200,000 of them (test/repeat_speed.stet).

Examples test these. Generated sessions are also held to the rules in NOTES.md (tests/sessions.tests),
and compared with a plain model on everything that a caller can see (tests/model.tests).
