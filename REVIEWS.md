# Reviews

## 2027-01-08, at 59dc2ca: no bug found

### What I tried
All of it ran from a separate project that added the package, as README.md says to.
- 16,000 random sessions of 100 calls, compared after each call with a new model of README.md's and NOTES.md's
  rules. They had pins, ties, tiny shapes, gaps of 0, late times, calls at the instant of an expiry, and
  updates of one field. No answer differed.
- README.md's example and the demo, and each gap that README.md or NOTES.md names.
- Empty text, joined emoji, flags, Hangul, Devanagari, a NUL, and texts of a million code points (0.03 s at most).
- Posting and draining 10,000 notices (0.3 s, or 0.6 s with two pins), 100,000 updates of 10,000 uploads in
  an open fan (3.7 s), and 3 million posts one after another (14 MB). Posting 2,000 that are all pinned takes
  2 s, about seven times as long as 1,000, which is within README.md's bound.

### Gaps for the owner to decide
I saw each of these. None breaks a rule, but each could hurt a user. The likeliest to matter come first.
The shape is the default unless one is given.

1. **Someone who is pointing at the upload that fails still doesn't get Retry.** Post an upload, 64 high with
   Cancel, point at y 30, and update it to "Failed" with Retry. It shows a disabled Cancel for as long as the
   pointer is on it. With just that notice there's no gap to move to, so they have to leave the fan, which is
   the ticket's complaint. This is NOTES.md's open question. It also holds back Retry from a notice that had
   no buttons, where nothing could be swapped.
2. **A button can change just before the pointer reaches it.** Pin two uploads, and point at the gap, y 64.
   Update the first to have Delete in place of Cancel, and move to y 60 10 ms later: Delete is there, enabled.
   The ticket asks for this, but SPEC.md speaks of "the button being aimed at".
3. **A lasting notice can be hidden, or hide others, with no end.** With no pins, which is the default, an
   urgent "Offline" that stays until dismissed still covers "Deleted a [Undo]" an hour later. And "Saved",
   posted each second, covered a lasting "Upload failed [Retry]" for all of ten minutes.
4. **A parked pointer can keep urgent news unseen.** Rest it at y 20, and post three low, three normal and three
   urgent notices, each 64 high. The last urgent one still waits an hour later, while the low ones are shown.
   A pointer that's parked in a hole stops every countdown too, though it's on nothing that's drawn.
5. **A repeat's id can't withdraw the notice.** Post a lasting "Offline" twice, and keep the second id.
   `dismiss` and `update` return false, and "Offline ×2" stays. The caller has to follow `:merged(into)`.
6. **One Undo can stand for two jobs.** Post "Deleted 1 file [Undo]" twice: they merge, and a press gives one
   `:acted`. With `:by_key`, "Deleted a" becomes "Deleted b" under the pointer, with Undo still enabled, and
   the press ends a's id with b's text. `:kept_apart` avoids both, but isn't the default.
7. **Another notice's button can arrive under a click.**
   - Post three notices, 40 high, and point at the third's strip, y 52. The second is now under the pointer.
   - Point at the front in the call in which it expires. The next one is there, with its own buttons.
   - A second tap hits the next notice if the finger lifted. So does a second click if the pile starts again:
     with `max_height` 100, act on a notice 64 high at y 30, and post another as high.
   - So does a mouse that slips off the fan between clicks, which README.md didn't list. With `max_height`
     150, open a fan of two that are 64 high, and point at y 135. Post an urgent one, 140 high, which waits.
     Act on the second, and move to y 136. The urgent one is under the pointer.
8. **A hover that's reported late doesn't save a notice.** Post "Saved", advance to 2,300 ms, and then report a
   hover from 2,000 ms. It has expired. Likewise, one time far in the future stops every later countdown.
9. **An id from another stack ends the wrong notice.** Post once to each of two stacks, as for two windows.
   Dismissing the first's id on the second returns true, and ends the second's notice.
10. **A notice can lie beyond `max_height`.** One that's 700 high is shown whole, counts down and expires,
    though its buttons may be off the window. An open fan stays 586 high when `max_height` drops to 200.
11. **A long first lifetime buys a long turn.** Post one that lasts an hour, and update it each second to a short
    text with the default lifetime. It still covered its equal after 50 minutes.
