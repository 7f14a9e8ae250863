# Reviews

## 2027-01-08, at 59dc2ca: no bug found

### What I tried
All of it ran from a separate project that added the package, as README.md says to.
- 16,000 random sessions of 100 calls, compared after each call with a new model of README.md's and NOTES.md's
  rules. They had pins, ties, tiny shapes, gaps of 0, late times, calls at the instant of an expiry, and
  updates of one field. No answer differed.
- README.md's example and the demo, and each gap that README.md or NOTES.md names.
- Empty text, joined emoji, flags, Hangul, Devanagari, a NUL, and texts of a million code points (0.03 s at most).
- Posting and draining 10,000 notices (0.3 s, or 0.6 s with two pins), 100,000 updates of 10,000 uploads in
  an open fan (3.7 s), and 3 million posts one after another (14 MB). Posting 2,000 that are all pinned takes
  2 s, about seven times as long as 1,000, which is within README.md's bound.

### Gaps for the owner to decide
I saw each of these. None breaks a rule, but each could hurt a user. The likeliest to matter come first.
The shape is the default unless one is given.

1. **Someone who is pointing at the upload that fails still doesn't get Retry.** Post an upload, 64 high with
   Cancel, point at y 30, and update it to "Failed" with Retry. It shows a disabled Cancel for as long as the
   pointer is on it. With just that notice there's no gap to move to, so they have to leave the fan, which is
   the ticket's complaint. This is NOTES.md's open question. It also holds back Retry from a notice that had
   no buttons, where nothing could be swapped.
2. **A button can change just before the pointer reaches it.** Pin two uploads, and point at the gap, y 64.
   Update the first to have Delete in place of Cancel, and move to y 60 10 ms later: Delete is there, enabled.
   The ticket asks for this, but SPEC.md speaks of "the button being aimed at".
3. **A lasting notice can be hidden, or hide others, with no end.** With no pins, which is the default, an
   urgent "Offline" that stays until dismissed still covers "Deleted a [Undo]" an hour later. And "Saved",
   posted each second, covered a lasting "Upload failed [Retry]" for all of ten minutes.
4. **A parked pointer can keep urgent news unseen.** Rest it at y 20, and post three low, three normal and three
   urgent notices, each 64 high. The last urgent one still waits an hour later, while the low ones are shown.
   A pointer that's parked in a hole stops every countdown too, though it's on nothing that's drawn.
5. **A repeat's id can't withdraw the notice.** Post a lasting "Offline" twice, and keep the second id.
   `dismiss` and `update` return false, and "Offline ×2" stays. The caller has to follow `:merged(into)`.
6. **One Undo can stand for two jobs.** Post "Deleted 1 file [Undo]" twice: they merge, and a press gives one
   `:acted`. With `:by_key`, "Deleted a" becomes "Deleted b" under the pointer, with Undo still enabled, and
   the press ends a's id with b's text. `:kept_apart` avoids both, but isn't the default.
7. **Another notice's button can arrive under a click.**
   - Post three notices, 40 high, and point at the third's strip, y 52. The second is now under the pointer.
   - Point at the front in the call in which it expires. The next one is there, with its own buttons.
   - A second tap hits the next notice if the finger lifted. So does a second click if the pile starts again:
     with `max_height` 100, act on a notice 64 high at y 30, and post another as high.
   - So does a mouse that slips off the fan between clicks, which README.md didn't list. With `max_height`
     150, open a fan of two that are 64 high, and point at y 135. Post an urgent one, 140 high, which waits.
     Act on the second, and move to y 136. The urgent one is under the pointer.
8. **A hover that's reported late doesn't save a notice.** Post "Saved", advance to 2,300 ms, and then report a
   hover from 2,000 ms. It has expired. Likewise, one time far in the future stops every later countdown.
9. **An id from another stack ends the wrong notice.** Post once to each of two stacks, as for two windows.
   Dismissing the first's id on the second returns true, and ends the second's notice.
10. **A notice can lie beyond `max_height`.** One that's 700 high is shown whole, counts down and expires,
    though its buttons may be off the window. An open fan stays 586 high when `max_height` drops to 200.
11. **A long first lifetime buys a long turn.** Post one that lasts an hour, and update it each second to a short
    text with the default lifetime. It still covered its equal after 50 minutes.

## 2027-01-08, at 75c5655, a second review: no bug found

### What I tried
I looked where the review above didn't. All of it ran in a clone, or in projects that added the package.
- Every sequence of up to six out of 21 steps that begins with a post, in four tiny shapes: 86 million states.
  In each I painted the rows as README.md says for a bottom edge, and checked what's covered and hovered, and
  rules 4 and 15. I also made calls twice, hid the window for an hour, and drained the stack for rule 1.
- 10,000 sessions, each played by a caller with one timer and by one that advances on every frame. They differed
  only in that an empty fan counts as open until the next call, which is documented.
- The tests as JavaScript and as Wasm, `stet release`, `stet prove deps` without the saved proofs, and a caller
  that says `must only panic explicitly`. All pass.
- A small web page with the real clock and one timer, in the simulated browser. With no Chromium here, I tried
  no real pointer, and saw nothing on a screen.
- What an app might do: freeze, sit hidden all day, report a job under one key, or run on a touch screen.

### More gaps for the owner to decide
I saw each of these. The likeliest to matter come first, and the shape is the default unless one is given.

12. **A closed pile can put a new button under a resting pointer, though rule 9 reads as if it can't.** Post
    "Saved", 40 high, and rest the pointer just past it, at y 50. Post an urgent "Disk full [Delete]", 64 high.
    It's under the pointer, with Delete enabled, so a click that was meant for the app can land on it. Both
    notices are still there an hour later. News that arrives beside a pin does the same. Rule 9 in NOTES.md says
    "Only a pile that starts again can put a new notice under my pointer", which is true only of an open fan.
    I didn't count it as a bug, since rules 7 and 12 leave the notice nowhere else to go.
13. **After a freeze, notices can expire that were never on the screen.** Post five different notices with Undo,
    and let the app freeze for 30 s while the mouse moves elsewhere. Report the queued moves with their own times,
    one every 16 ms, and then advance, as README.md says to. All five have expired. With the advance alone, only
    the first has. So "one call expires at most one notice" is no protection here.
14. **A key doesn't make one notice of a job or a status.** Post an upload at each progress from 0 to 100, all
    `:by_key("u")`, and then "Uploaded" with that key. An hour later 101 notices are live, and the front says 0%.
    Likewise an urgent, lasting "Offline" still covers a normal "Back online" with its key an hour later. The
    caller has to use `update`. README.md's "Repeats" doesn't say that progress never merges; only NOTES.md does.
15. **A pinned upload can vanish just as it fails.** With two pins, post two uploads, and "A", "B" and "C". Update
    the first upload to "Upload failed [Retry]", normal and with the default lifetime. It's no longer shown, and
    waits behind all three. The pinning ticket asks for this, but it looks as if the upload succeeded.
16. **An Undo that has been paused can come back for just a blink.** Post "Deleted a [Undo]", 64 high, and reach
    it at 5,770 ms. Slip one pixel off it for one frame, and it has expired. If the window is hidden at that
    moment instead, it's shown for 10 ms an hour later. Nothing gives a least time to find it again.
17. **A backlog holds up fresh news, and no call lists or clears it.** Post 500 different notices to a hidden
    window, show it, and post "Deleted a [Undo]". The Undo comes to the front 24 minutes later. A "Clear all"
    has to keep the ids itself, or dismiss what's shown until nothing is. A flood of 100,000 posts takes 23 s.
18. **Taps can't reach a covered notice's button.** Post two uploads, and touch the second's strip, at y 68. The
    fan opens, and closes as the finger lifts, so a tap at y 100, where its Cancel was, hits nothing.
19. **A failure that needs a row for Retry gets no button in an open fan.** Update an upload that's 40 high, with
    no buttons, to "Failed [Retry]", 64 high, while pointing at another notice. It shows none, so there isn't
    even a disabled button to hint at it. The ticket accepts this limit, but it may be the usual case.
20. **An update keeps a count that's no longer true.** Post a lasting "Syncing" for each of three jobs, and update
    the first to "Sync failed". It says "Sync failed ×3", and the other two jobs have no notice.
21. **A pointer that's remembered through a hiding can stop every countdown.** Point at "Saved", hide the window,
    and show it again, with no report that the pointer has left. An hour later it's still hovered. NOTES.md has
    this rule, but README.md doesn't tell callers to report the pointer when the window comes back.
