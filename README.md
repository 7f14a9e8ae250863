# notices
This Stet package manages the small boxes that announce a saved file or a failed upload, and go away by
themselves. It chooses which to show, merges repeats under a count, updates progress in place, and runs a
countdown only while its notice can be read. The notices lie in a pile, which fans out under the pointer
without moving the button that the user is aiming at.

The package draws nothing and reads no clock. You tell it what happened and when, and it tells you where each
notice goes and why each one left.

## An example
In your project, run `stet add PATH/TO/THIS/FOLDER ui/notices`. Save this as src/main.stet, and run it with
`stet run src/main.stet`.

```stet
import ui/notices { Notice, Point, Stack }

fn show(edit stack: Stack) {
  for ending in stack.take_endings() {
    if ending.reason is :acted(label) { Console.print("{label} was pressed") }
  }

  for placed in stack.placements() {
    face = if placed.is_covered { "(covered)" } else { "{placed.notice.text} ×{placed.count}" }
    Console.print("{face} at {placed.offset}")
  }
}

fn main() {
  var stack = Stack.new()
  now = Clock.monotonic()
  failed = stack.post(now, Notice { text: "Upload failed", height: 64, buttons: ["Retry"] })
  stack.post(now, Notice { text: "Saved", height: 40 })
  stack.post(now, Notice { text: "Saved", height: 40 })
  show(edit stack)

  // The pile fans out under the pointer, so a minute later nothing has expired.
  stack.move_pointer(now + 1s, Point { x: 300, y: 50 })
  stack.act(now + 60s, failed, "Retry")
  show(edit stack)
}
```

It prints this:

```text
Upload failed ×1 at 0
(covered) at 8
Retry was pressed
Saved ×2 at 72
```

For a longer session, run `stet run demo/main.stet` in this folder.

## Everyday use
Report each event with its time. After each one, handle `take_endings()`, draw `placements()`, and set one
timer to call `advance` at `next_expiry()`. Calling `advance` on every frame works too.

| Call | What it does |
|-|-|
| `Stack.new(shape, pace)` | Makes a stack. `Shape` has the pile's measurements and the most notices to pin, and `Pace` the reading speed. Both have defaults. |
| `post(now, notice)` | Adds a notice, and returns its id. |
| `update(now, id, notice)` | Changes its contents. Returns false if it has ended, even as merged, so that you can post the outcome instead. |
| `dismiss(now, id)`, `act(now, id, label)` | End it, by closing it or by one of its buttons. They work on a covered or waiting notice too, as for a keyboard shortcut. |
| `move_pointer(now, point)` | Says where the pointer is. Pass `none` when it leaves the window, or a finger lifts. |
| `set_visible(now, is_visible)` | Says whether the user can see the window. When the window comes back, report the pointer too. |
| `set_shape(now, shape)` | Changes the measurements, as when the window is resized, or the most to pin. |
| `advance(now)` | Says that only time has passed. |
| `placements()` | Returns the notices to draw, nearest the edge first. Paint them in reverse. |
| `take_endings()` | Returns who left and why: `:expired`, `:dismissed`, `:acted(label)` or `:merged(into)`. |
| `next_expiry()`, `waiting_count()`, `is_fanned_out()` | Say when to call again, how many aren't shown, and whether the pile is open. |

**Coordinates** are the pile's own. `x` is from its left side, and `y` and `offset` are from the edge
that it grows away from. If that edge is at `top`, draw a box at `top + offset`, and pass
`y: mouse_y - top`. If it's at `bottom`, draw at `bottom - offset - height`, and pass
`y: bottom - 1 - mouse_y`.

**Order.** A notice is *live* until it ends, and the live notices make up *the line*. In it, `:urgent` goes
before `:normal`, and that before `:low`. At each importance, those that expire go before those that don't.
Notices that are alike in both ways are *equals*, and the oldest goes first. The pile shows up to `max_shown`,
which is 3 by default, and only as many as would fit in `max_height` when fanned out. The front one covers
the others, and the rest wait.

**Time.** Only the pile's front counts down. It gets 2 s, plus 60 ms a character, plus 3 s if it has buttons,
unless its `lifetime` is `:exactly(time)` or `:until_dismissed`. One that has `progress` has no countdown until
an update, or a post with its key, takes that away. A notice that doesn't expire is called *lasting*.

**The fan.** With the pointer on the pile, it fans out and all countdowns stop. Until the pointer leaves,
nothing in the fan moves. A notice that ends leaves a hole, and a new one joins where there's room.

**Repeats.** A notice with the same text, importance, buttons, lifetime and `merging` as a live one is merged
into it, adds to its count, and starts its countdown again. Progress is never a repeat. Set `merging` to
`:kept_apart` if each post needs its own button, as an Undo may.

**Updates.** Use `update` to show a job's progress, and then its outcome. An update starts the countdown again
if it changes anything but the height. One that changes the text *replaces* the notice, whose count becomes 1.
Any other keeps the count.

**Keys.** Set `merging` to `:by_key(key)` to make one notice of a job or a status. Such a post is merged into
the first in line with that key, whatever else differs, gives it its contents, and starts its countdown again.
If only the text or the height differs, and there's no progress, it's a repeat. Otherwise it replaces the notice.

**Pins.** Set the shape's `max_pinned`, which is 0 by default, to keep up to that many lasting notices in view
while the news passes beside them. With `Stack.new(Shape { max_pinned: 2 })`, a lasting "Offline" that's 40 high
is pinned at 0, and a "Saved" is shown whole at 48 and counts down. Pins and pile open as one fan,
when the pointer is anywhere from the edge to the far end of what's shown.

## Fine points and limits
### Reporting events
**Report events in order,** and report any that are pending before you advance. A late one counts as happening
at the latest time given so far, so a hover or a hiding that's reported late doesn't get its time back.

**When a hidden window comes back,** call `move_pointer` with where the pointer is now, or with `none`. The
stack remembers the pointer through a hiding, and a remembered hover stops every countdown.

**After a freeze,** give all the events that queued up one time: that at which drawing resumes. The package
can't know what was drawn, so with their own times, one notice after another could expire unseen. This has a
limit: the freeze still counts against the notice that was in front. That one can still expire, even if a
hover or a press of its button is among the queued events.

**Give a stack only its own ids,** since another stack's can name the wrong notice.

### Merging and updating
**A key can't tell a second saved file from a new status.** A keyed post that changes only the text is a
repeat, and adds to the count. So a lasting "Syncing" and then a lasting "Sync failed" with the same key say
"Sync failed" with a count of 2. To change a status's text and have a count of 1, use `update`.

**An update never merges,** so it can leave two notices that are alike, or that have one key. A later post is
merged into the first in line.

**Merged ids.** Dismissing a merged post's id dismisses the notice that it was merged into, unless that has
since ended or been replaced. The one new ending has the notice's own id. `update` and `act` fail for a merged
id, so that one job's outcome can't overwrite another's. A notice keeps each such id, 8 bytes apiece, until it
ends or is replaced.

**Turns.** The time that a notice has when it lines up is its *turn*. Once it has been read for that long, a
merge or an update that starts its countdown again sends it behind its equals, so that it can't cover them for
ever. It gives way only to those, so one that keeps repeating still covers the rest.

### Pinning
Lasting notices are pinned strictly in the order of the line, and lie whole from the edge outward, a `gap`
apart. All the others make up the pile, which begins a `gap` beyond them. Pins don't count toward
`max_shown` or as waiting, but they do take up height. Only as many are pinned as fit within `max_height`
together with the pile's front, which may be none. Every call settles this afresh, but a pin that's gained or
lost in an open fan moves nothing until the fan is over.

A lasting notice that gets no pin, for lack of pins or of height, is in the pile like any other. There it
covers less important news and its later equals, for as long as it lasts.

### The open fan
**Joining.** An open fan takes in the notices that would be shown if it were closed, even past `max_shown`.
They join in the order of the line, and a pin gives no head start. Each goes at the far end if it fits there.
Otherwise it takes the *place* nearest the edge: an offset at which it ends within `max_height`, and is at
least `gap` clear of every shown notice and of the pointer, which counts as one pixel high. One that has no
place waits, however urgent it is, and so do those behind it. It joins at the first call that gives it a place,
even a move of the pointer. The fan grows just enough to cover those that join.

**New buttons.** In an open fan, a notice's text and progress change at once, and so do its buttons, in the
order given. Its box keeps its offset and height, even if the notice is now shorter. There are two limits.
Under either, the notice keeps the buttons that it last showed, with any withdrawn ones disabled:
- A notice that's taller than its box would have its new buttons clipped. They wait until it fits again, or
  the fan is over.
- The notice under the pointer never changes its buttons, so that Cancel can't turn into Delete just before
  a click. They wait until the pointer is off its box. A gap or another notice of the fan will do.

**Disarmed notices.** A closed pile that grows or widens, or one that starts again, can bring a notice under
a pointer that hasn't moved. That notice is *disarmed* until the pointer next moves: its buttons are all
disabled, so that a click which was meant for the app can't press one. Reporting the same point again isn't a
move. `act` still succeeds, as for a keyboard shortcut, so it's up to you to ignore a click on a disabled button.

**Double clicks.** A fan whose last notice ends stays open with its holes, so the next notice joins it
clear of the pointer, and a second click hits nothing. If none joins, it's over after 500 ms, or as soon
as the pointer leaves it, and the next notice starts a new pile at the edge. Meanwhile it counts as fanned
out, and needs no timer. A double click can still hit two notices in two ways:
- If the fan shows nothing, and has no place for the first in line, the pile starts again at the edge,
  even under the pointer. If the pointer is resting, the notice there is disarmed.
- A finger that lifts between two taps has left the fan, so the pile closes up before the second tap. The
  same goes for a mouse that slips off the fan.

### Speed
A call can take time in proportion to the number of live notices, times the number that are shown. With
three shown and 10,000 waiting, a post or an expiry takes 20 to 50 µs. With two pins from the back of that
line, it takes about 20 µs more. Posting a repeat doesn't get slower as the count grows.

## What's proved
These hold of the calls that you make, after any sequence of them, and for any `Shape` and `Pace`. A notice is
*drawn whole* if it's uncovered, at its full height and with its buttons. The proofs take whatever a call leaves
in front to be on the screen, so the advice under "Reporting events" is up to you.

**Endings**
- Every posted notice is either still live or has exactly one ending, which is handed over once.
- `dismiss` succeeds exactly when the id is a live notice's own, or was merged into a live one that hasn't
  been replaced since. `act` succeeds exactly when it's a live notice's own, and that has the button. Each then
  ends just that notice, under its own id and for that reason. Nothing else ends a notice but an expiry or a
  merge.

**Time**
- A notice gets the time that its `lifetime` and your pace call for.
- A countdown goes down by exactly the time that its notice was at the front of a closed pile in a
  visible window. So time spent waiting, covered, hovered or hidden never counts. Only a merge into or an
  update of that same notice starts it afresh.
- A notice expires at the first call by which its time is used up, and never sooner. Of several calls
  with one time, only the first can expire a notice.
- `next_expiry` is the first time at which a call would expire a notice. It's none exactly when no
  countdown is running, or the one that is outlasts the clock.

**Repeats, updates and order**
- A post is merged exactly when it repeats a live notice or has its key. The first such in line takes its
  contents, and counts one more for a repeat, or else just one. The post itself ends at once, so to update or
  act, use the id in `:merged(into)`.
- A notice never keeps more merged ids than its count.
- Posting never adds a second live notice with the same key.
- `update` returns whether the id is a live notice's own, and if so changes its contents. With a new text it
  has a count of 1 and no merged ids, and otherwise it keeps both. Its countdown starts again if anything but
  its height has changed.
- A new notice lines up behind its equals, with all of its time as its turn, which only reading uses up.
- A merge or an update keeps a notice's place in line, unless it restarts the countdown after the turn is
  used up, changes the importance, or changes whether the notice expires. Then it lines up again, with a
  new turn.
- No call changes the other notices' contents, counts or order.
- While the pile is closed, no live notice but a pinned one is more important than the pile's front.

**Pins**
- The pins are the first lasting notices in line: the most, up to `max_pinned`, that fit together with the
  notice that would then be the pile's front.
- Unless the fan is open, each pin is drawn whole with its buttons, and nothing overlaps it.
- Unless the fan is open, the first in line that isn't pinned is drawn whole, and counts down if it expires
  and the window is visible.

**Layout**
- Gaining or losing a pin, or showing new buttons, ends nothing, and changes no notice's count, time left,
  turn or place in line. An update that brings them about does what any update does, so one that changes
  the buttons starts the countdown again.
- In an open fan, the notice under the pointer keeps its position, its height and its button labels until
  it ends or the pointer is no longer on it. The others keep their position and height while the pointer is
  anywhere on the fan, whatever happens to their buttons.
- Each of those others has its latest buttons, in order, if it fits its box. One that's taller keeps the
  labels that it last showed.
- A button is enabled exactly when its notice has that button now, and isn't disarmed. It's disarmed
  exactly when it has come under the pointer since the call that last moved that.
- Moving the pointer onto the pins or the pile moves no live notice that was drawn whole, and notices in a
  fan never overlap. The covered ones do move as it opens, even if the pointer is on one's strip.
- The pile is fanned out whenever the pointer is on a notice or a gap between two, and never while it's
  outside the fan. A closed pile opens only if the pointer is on it, its pins or their gaps, and not where
  only its fan would reach.
- A closed pile, or a fan that has just opened, shows the pins and then the first of the others in line,
  as many as the shape has room for, spaced by your `peek` or `gap`. There's one exception. If the front
  expires in the call that brings the pointer, and that would move a pin, the fan opens around the pins as
  they were drawn, and takes in the others as an open fan does.
- Notices join an open fan exactly as "Joining" says above.
- No notice joins an open fan under the pointer, and its joining moves no other. Once a fan is over, though,
  a new pile can open under the pointer in that very call.
- A fan that shows nothing is over exactly when a call finds the pointer off it, 500 ms gone since the
  call that emptied it, or no place in it for the first in line.
- While any notice is live, at least one is shown, even if it's taller than `max_height`.
- Each placement is of a different live notice, and has its contents, count and time left, and the right
  covered, hovered and enabled flags. `waiting_count` is the number of the others.

**Panics.** No index or sum in the package's own code can fail, and neither of its two explicit panics
can be reached. The exceptions are the counts of posts and of repeats, which are checked at run time and
would panic past 2^56. Your own code panics if it puts a value out of range in a `Notice`, `Shape` or `Pace`,
such as a height of 0 or a progress of 101.

The proofs assume the claims of Stet's standard library and of its `unicode` package.

## What's only tested
- Characters are counted as a person sees them, and the default shape and pace are those given above.
- Over a whole session, every notice does end once it's read or closed, and one that keeps repeating lets
  its equals through. The proofs cover each call on the way.
- A repeat is no slower after 200,000 of them (test/repeat_speed.stet).

Examples test these. Generated sessions are also held to the rules in NOTES.md (tests/sessions.tests),
and compared with a plain model on everything that a caller can see (tests/model.tests).

To check all of this yourself, run `stet prove` and `stet test --scripts` in this folder.
