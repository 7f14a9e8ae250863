# Notes

## Rules that must always hold
The main claims for each of these cite it in their comments, as in "Rule 4".

### Endings and counts
1. Every notice that I post ends exactly once, whichever id I dismiss it by: as expired, dismissed, acted on
   or merged.
2. A post is merged only into a notice that it repeats or that has its key, and only a repeat adds to
   the count.
3. Posting never adds a second live notice with the same key.

### Time
4. A notice expires only when it has been readable for all of its time. Time spent waiting, covered, hovered
   or in a hidden window never counts against it.

### Layout
5. While any notice is live, at least one is shown.
6. Unless I'm holding the fan open, a less important notice is never in front of a more important one
   in the pile. Pinned notices aren't part of the pile.
7. Unless I'm holding the fan open, every pinned notice is shown whole, with its buttons, and nothing
   covers it. Nor do pins keep news from me: the first notice in line that isn't pinned is shown whole too,
   and counts down if it expires and the window is visible.
8. A notice that would be shown if the fan were closed, pinned or not, never waits while the open fan has
   a place for it and shows all such notices that are ahead of it in line.

### The pointer
9. The notice under my pointer stays put, whatever arrives, leaves or changes, and whatever pins are gained
   or lost. It keeps its button labels until the pointer is off its box.
10. Fanning out moves no notice that was shown whole, so it doesn't move the button that I was aiming at.
    It leaves no notice on top of another.
11. Neither a notice's joining nor a change of buttons moves or resizes a box in an open fan.
12. No notice joins an open fan under my pointer or on top of another. But a closed pile, or one that starts
    again, can put a notice under my pointer.
13. A button is shown enabled only if its notice has that button now, and isn't disarmed. A notice is disarmed
    from when it comes under my resting pointer until I move the pointer.

## Other rules
- Time passes before a call's event does, so a button that's pressed after the expiry does nothing.
- One call expires at most one notice. The next one's countdown starts at that call, however late it
  came, since it hadn't been drawn in front before.
- A notice that's taller than `max_height` is shown alone, with no pins. A small one never jumps ahead of one
  in the pile that doesn't fit.
- A covered notice shows a blank strip with no buttons. If `peek` is more than the front notice's
  height, the strips may stand apart from it.
- A covered notice's strip doesn't count as the notice under the pointer.
- A fan stays open over its gaps and holes, and doesn't shrink while it's open.
- A notice that wouldn't be shown if the fan were closed holds up nobody that's waiting to join it.
- A new shape doesn't move or trim an open fan, even if it changes `max_pinned`.
- A new shape that widens the pile to a pointer resting beside it lays the pins out afresh, and then opens.
- A notice stays disarmed even if a new shape takes it out from under the pointer. Leaving the window is a move.
