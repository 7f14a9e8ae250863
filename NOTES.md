# Notes

## Open questions about the spec
There are none.

## Rules that must always hold
1. Every notice that I post ends exactly once, whichever id I dismiss it by: as expired, dismissed, acted on
   or merged.
2. Time spent waiting, covered, hovered or in a hidden window never counts against a notice.
3. A notice expires only when it has been readable for all of its time.
4. The notice under my pointer stays put, whatever arrives, leaves or changes. It keeps its button labels
   until the pointer is off its box.
5. Fanning out doesn't move the button that I was aiming at, and leaves no notice on top of another.
6. A post is merged only into a notice that it repeats or that has its key, and only a repeat adds to
   the count.
7. Unless I'm holding the fan open, a less important notice is never in front of a more important one
   in the pile. Pinned notices aren't part of the pile.
8. A notice that would be shown if the fan were closed, pinned or not, never waits while the open fan has
   a place for it and shows all such notices that are ahead of it in line.
9. No notice joins an open fan under my pointer or on top of another, and its joining moves no other.
   But a closed pile, or one that starts again, can put a notice under my pointer.
10. While any notice is live, at least one is shown.
11. Unless I'm holding the fan open, every pinned notice is shown whole, with its buttons, and nothing
    covers it.
12. Pins never keep news from me. Unless I'm holding the fan open, the first notice in line that isn't
    pinned is shown whole, and counts down if it expires and the window is visible.
13. Fanning out moves no notice that was shown whole, and gaining or losing a pin never moves the notice
    under my pointer.
14. A change of buttons never moves or resizes a box in an open fan.
15. A button is shown enabled only if its notice has that button now.
16. Posting never adds a second live notice with the same key.
17. A notice that comes under my resting pointer is disarmed: it shows no enabled button until I move the pointer.

## Other rules
- One call expires at most one notice. The next one's countdown starts at that call, however late it
  came, since it hadn't been drawn in front before.
- A time that's earlier than one already given counts as no time passing. So time isn't given back for
  a hover or a hiding that's reported late.
- Time passes before a call's event does, so a button that's pressed after the expiry does nothing.
- A merge or an update starts the countdown again, unless the update changes nothing but the height.
- Among equals the oldest is in front.
- A notice has had a whole turn once it has been read for all the time that it had when it lined up,
  whatever it has said since. If its countdown starts again then, it goes behind its equals, so that it
  can't cover them forever. So does one whose importance changes, or that starts or stops being one that
  expires. Each then has a whole turn to come.
- A lasting notice that isn't pinned covers the less important ones, and its later equals, until it's
  closed, updated or pinned. One that keeps repeating gives turns only to its equals, and covers the
  others behind it.
- Gaining or losing a pin ends nothing, and changes no notice's count, time left, turn or place in line.
- A small lasting notice is never pinned ahead of one that doesn't fit.
- A notice that doesn't expire gets no turn ahead of an equally important one that does.
- An update never causes a merge. If updates have left several notices alike, or with one key, a post is
  merged into the first in line. With a key, that's so even if it repeats only a later one.
- Only as many notices are shown as would fit in `max_height` when fanned out, pins included. One that's
  taller than that is shown alone, with no pins, and a small one never jumps ahead of one in the pile
  that doesn't fit.
- A covered notice shows a blank strip with no buttons. If `peek` is more than the front notice's
  height, the strips may stand apart from it.
- A covered notice's strip doesn't count as the notice under the pointer. Pointing at one fans the pile
  out from the front notice, so the strip's notice moves.
- Hovering pauses the whole pile, for as long as the pointer stays.
- In an open fan, a notice's box keeps its offset and height, even if the notice is now shorter. Its text
  and progress change at once. So do its buttons, in the order given, if its latest height is no more than
  the box's and it isn't under the pointer.
- A notice that's taller than its box, or under the pointer, keeps the buttons that it last showed, with any
  withdrawn ones disabled. It gets its latest at the first call that finds it neither, or when the fan is over.
- Showing new buttons ends nothing, and changes no count, countdown, turn or place in line.
- If the front expires just as the pointer arrives, the fan opens around the pins as they were drawn. A next
  front that's too tall to fit beside them waits for a place, as in any open fan.
- A new shape that widens the pile to a pointer resting beside it lays the pins out afresh, and then opens.
- An open fan takes in any notice that would be shown if it were closed, even past `max_shown`, if it has
  a place for it. Otherwise that notice waits, however important it is, and so do those behind it in line.
  A pin gives no head start, and a notice that wouldn't be shown anyway holds up nobody.
- A fan grows to cover a notice that joins it, and doesn't shrink while it's open.
- The fan stays open over its gaps and holes.
- Calls don't prolong an empty fan's 500 ms, and at exactly 500 ms it's over. Once a notice joins, it's
  an ordinary open fan, and if it empties again it has a new 500 ms.
- A new shape doesn't move or trim an open fan, even if it changes `max_pinned`.
- A disarmed notice stays so until the pointer moves, even if a new shape
  takes it out from under the pointer first. Leaving the window is a move.
- Hiding the window doesn't make the stack forget where the pointer was.
- A notice's own id always reaches it, however often it has been replaced.
- `dismiss` and `act` work on covered and waiting notices too, as for a keyboard shortcut.
