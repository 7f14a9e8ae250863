# Notes

## Open questions about the spec
- **Which notice is in front?** The spec doesn't say. Among equals it's the oldest here, so that an
  arrival never covers what someone is halfway through reading. Many toast libraries put the newest
  in front.
- **Does hovering pause one notice, or the whole pile?** The whole pile here, since someone who fans
  it out wants to read it. A pointer that's left on the pile holds it for as long as it stays.
- **What happens when an update would resize a notice, or swap its buttons, under the pointer?**
  Its text and progress change at once, and its box and buttons wait until the pointer has left the
  pile. A button that the update withdrew stays where it is, disabled.
- **May a notice appear under the pointer just after a click?** It does here once the fan's last notice
  has ended. If Retry on the only notice posts "Uploading" with a Cancel button, a double click cancels
  it. An empty fan could keep its hole instead, but the next notice would then float away from the
  edge, or wait unseen if it didn't fit.
- **Should a resting pointer be able to keep urgent news away?** It can here, since holes aren't
  refilled. In the default shape, once eleven 40-pixel notices have come and gone beside a hovered one,
  nothing else is shown until the pointer leaves. Refilling holes would show it, but could put a new
  button where the user was about to click.
- **Should a notice that doesn't expire ever get a turn ahead of one that does?** Not here, unless it's
  more important. So "Saved" every second covers a lasting "Upload failed" of the same importance for
  as long as it goes on. If the lasting one got the front, it would need a time limit there.
- **Does a covered notice's strip count as the notice under the pointer?** Not here. Pointing at one
  fans the pile out from the front notice, so the strip's notice moves, and another one's button may
  land under the pointer. Holding it still would push the front notice past the edge.
- **Should time be given back when a hover or a hiding is reported late?** It isn't here: after
  `advance` at 3 s, a hover that's dated 1 s leaves all 3 s counted. Giving it back would take a
  history, and couldn't undo an expiry.

## Rules that must always hold
1. Every notice that I post ends exactly once: as expired, dismissed, acted on or merged.
2. Time spent waiting, covered, hovered or in a hidden window never counts against a notice.
3. A notice expires only when it has been readable for all of its time.
4. The notice under my pointer stays put, with the same buttons, whatever arrives, leaves or changes.
5. Fanning out doesn't move the button that I was aiming at, and leaves no notice on top of another.
6. A repeat is counted on the notice that it repeats, and nothing else is ever merged.
7. Unless I'm holding the pile open, a less important notice is never in front of a more important one.

## Other rules
- One call expires at most one notice. The next one's countdown starts at that call, however late it
  came, since it hadn't been drawn in front before.
- A time that's earlier than one already given counts as no time passing.
- Time passes before a call's event does, so a button that's pressed after the expiry does nothing.
- A repeat or an update starts the countdown again, unless the update changes nothing but the height.
- A notice has had a whole turn once it has been read for all the time that it had when it lined up,
  whatever it has said since. If its countdown starts again then, it goes behind its equals, so that it
  can't cover them forever. So does one whose importance changes, or that starts or stops being one that
  expires. Each then has a whole turn to come.
- A notice that doesn't expire covers the less important ones, and its later equals, until it's closed
  or updated. One that keeps repeating gives turns only to its equals, and covers the others behind it.
- Progress notices never merge, and an update never causes a merge. If updates have left several
  notices alike, a repeat is counted on the first in line.
- Only as many notices are shown as would fit in `max_height` when fanned out. One that's taller than
  that is shown alone, and a small one never jumps ahead of one that doesn't fit.
- A covered notice shows a blank strip with no buttons. If `peek` is more than the front notice's
  height, the strips may stand apart from it.
- An open fan takes in any notice that a closed pile would show, even past `max_shown`, if it fits at
  the far end. Otherwise that notice waits until the pointer leaves, however important it is.
- The fan stays open over its gaps and holes. Once its last notice has ended, it starts again at the
  edge, so a waiting notice can then appear under the pointer.
- A new shape doesn't move or trim an open fan.
- Hiding the window doesn't make the stack forget where the pointer was.
- `dismiss` and `act` work on covered and waiting notices too, as for a keyboard shortcut.
