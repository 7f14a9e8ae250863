// Plays a short session and prints what a window would show. A real program passes
// Clock.monotonic() and its window's events in place of the script in main, and calls `show` after
// each, just as this does.
import notices { Notice, Placement, Point, Shape, Stack }

fn uploading(progress: notices.Percent) -> Notice {
  Notice { text: "Uploading trip.mov", height: 64, buttons: ["Cancel"], progress }
}

fn face(placed: Placement) -> Text {
  if placed.is_covered { return "(covered)" }

  var line = copy placed.notice.text
  if placed.count > 1 { line += " ×{placed.count}" }
  if placed.notice.progress is some(percent) { line += " {percent}%" }
  for button in placed.buttons {
    line += if button.is_enabled { " [{button.label}]" } else { " ({button.label})" }
  }

  if placed.time_left is some(left) { line += ", {left} left" }
  if placed.is_hovered { line += "  <- pointer" }
  line
}

fn show(edit stack: Stack, event: Str) {
  Console.print(event)
  for ending in stack.take_endings() {
    // This is the place to do a button's work, or to free what was kept for the notice.
    outcome = match ending.reason {
      :expired => "expired"
      :dismissed => "was dismissed"
      :acted(label) => "was answered with {label}"
      :merged(_) => "was merged"
    }

    Console.print("  * {ending.notice.text} {outcome}")
  }

  for placed in stack.placements() {
    span = "{placed.offset}..{placed.offset + placed.height}"
    Console.print("  {span.pad_start(8)} | {face(placed)}")
  }

  if stack.waiting_count() > 0 { Console.print("  and {stack.waiting_count()} more") }
}

fn main() {
  start = Clock.monotonic()
  var stack = Stack.new()

  saved = Notice { text: "Saved notes.txt", height: 40 }
  upload = stack.post(start, uploading(10))
  note = stack.post(start, saved)
  stack.post(start + 1s, saved)
  show(edit stack, "An upload starts, and a file is saved twice.")

  failure = Notice {
    text: "Couldn't send cat.png",
    height: 64,
    importance: :urgent,
    buttons: ["Retry"],
  }

  failed = stack.post(start + 2s, failure)
  show(edit stack, "Something fails.")

  stack.move_pointer(start + 3s, Point { x: 300, y: 50 })
  stack.move_pointer(start + 3500ms, Point { x: 300, y: 170 })
  show(edit stack, "The pointer comes in, and heads for Cancel.")

  // The user may have closed the progress notice, and should still hear how the upload ended.
  done = Notice { text: "Uploaded trip.mov", height: 64, buttons: ["Open"] }
  if not stack.update(start + 60s, upload, done) { stack.post(start + 60s, done) }
  stack.dismiss(start + 60s, note)
  show(edit stack, "A minute later the upload finishes, and the app withdraws a notice.")

  stack.move_pointer(start + 61s, Point { x: 300, y: 50 })
  stack.act(start + 62s, failed, "Retry")
  stack.move_pointer(start + 63s, none)
  show(edit stack, "The user clicks Retry, and moves away.")

  stack.set_visible(start + 64s, false)
  stack.set_visible(start + 1h, true)
  show(edit stack, "The window comes back from an hour of being minimized.")

  while stack.next_expiry() is some(due) {
    stack.advance(due)
    show(edit stack, "The timer fires.")
  }

  later = start + 2h
  stack.set_shape(later, Shape { max_pinned: 2 })
  offline = Notice { text: "Offline", height: 40, importance: :urgent, lifetime: :until_dismissed }
  stack.post(later, uploading(40))
  stack.post(later, offline)
  stack.post(later, Notice { text: "Deleted cat.png", height: 40, buttons: ["Undo"] })
  stack.post(later, saved)
  show(edit stack, "With pinning on, two lasting notices stay in view beside the news.")

  while stack.next_expiry() is some(due) {
    stack.advance(due)
    show(edit stack, "The news passes.")
  }
}
