// The times, places and notices that the tests share, and their views of a stack.
import notices { Id, Notice, Percent, Point, Reason, Stack }

pub fn at(time: Duration) -> MonotonicTime { MonotonicTime.distant_past() + 1h + time }

// A place toward the pile's right side, where the buttons are.
pub fn aim(y: Int) -> Point { Point { x: 300, y } }

// A notice that expires after four seconds of reading, whatever it says.
pub fn four_seconds(text: Str) -> Notice { Notice { text, height: 40, lifetime: :exactly(4s) } }

// A notice that expires after its reading time, which is 2 s plus 60 ms a character by default.
pub fn news(text: Str) -> Notice { Notice { text, height: 40 } }

pub fn undoable(text: Str) -> Notice { Notice { text, height: 40, buttons: ["Undo"] } }

pub fn lasting(text: Str) -> Notice { Notice { text, height: 40, lifetime: :until_dismissed } }

pub fn upload(text: Str, progress: Percent = 0) -> Notice {
  Notice { text, height: 64, buttons: ["Cancel"], progress }
}

pub fn keyed(key: Str, notice: Notice) -> Notice { Notice { ..notice, merging: :by_key(key) } }

pub fn endings(edit stack: Stack) -> List<(Id, Reason)> {
  stack.take_endings().map(ending => (ending.id, ending.reason))
}

// Whether the second of two posts is merged into the first.
pub fn merges(first: Notice, second: Notice) -> Bool {
  var stack = Stack.new()
  id = stack.post(at(0s), first)
  repeat = stack.post(at(0s), second)
  endings(edit stack) == [(repeat, :merged(id))]
}

// How each notice is drawn, as in "Up 0..64 [Pause] (Cancel), Saved 8..72 covered". That's its
// text, its box and its buttons, with a disabled one in parentheses.
pub fn layout(stack: Stack) -> Text {
  stack.placements()
    .map(placed => {
      var drawn = "{placed.notice.text} {placed.offset}..{placed.offset + placed.height}"
      for button in placed.buttons {
        drawn += if button.is_enabled { " [{button.label}]" } else { " ({button.label})" }
      }

      if placed.is_covered { drawn += " covered" }
      drawn
    })
    .join(", ")
}

pub fn shown_ids(stack: Stack) -> List<Id> { stack.placements().map(placed => placed.id) }

// The text of the notice that's under the pointer.
pub fn hovered(stack: Stack) -> Text? {
  stack.placements().first_where(placed => placed.is_hovered)?.notice.text
}

// The id, text and count of each notice that's shown.
pub fn tallies(stack: Stack) -> List<(Id, Text, Int)> {
  stack.placements().map(placed => (placed.id, placed.notice.text, Int(placed.count)))
}
