# Notes

## Open questions about the spec
- **Which notice is in front?** The spec doesn't say. Among equals it's the oldest here, so that an
  arrival never covers what someone is halfway through reading. Many toast libraries put the newest
  in front.
- **Does hovering pause one notice, or the whole pile?** The whole pile here, since someone who fans
  it out wants to read it. A pointer that's left on the pile holds it for as long as it stays.
- **What happens when an update would resize a notice, or swap its buttons, under the pointer?**
  Its text and progress change at once, and its box and buttons wait until the pointer has left the
  pile. A button that the update withdrew stays where it is, disabled.

## Rules that must always hold
1. Every notice that I post ends exactly once: as expired, dismissed, acted on or merged.
2. Time spent waiting, covered, hovered or in a hidden window never counts against a notice.
3. A notice expires only when it has been readable for all of its time.
4. The notice under my pointer stays put, with the same buttons, whatever arrives, leaves or changes.
5. Fanning out doesn't move the notice that I was aiming at, and leaves no notice on top of another.
6. A repeat is counted on the notice that it repeats, and nothing else is ever merged.
7. A less important notice never keeps a more important one from the front.
