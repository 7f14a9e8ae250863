import system { FakeLog, FakeStdout }

test "the demo tells its story" {
  var stdout = FakeStdout.new()
  with Console = edit stdout, Log = FakeLog.new() { main() }
  expect stdout.out.utf8_lossy().trim_end() == """
    An upload starts, and a file is saved twice.
      * Saved notes.txt was merged
         0..40 | Saved notes.txt ×2, 2.9s left
         8..48 | (covered)
    Something fails.
         0..64 | Couldn't send cat.png [Retry], 6.56s left
         8..72 | (covered)
        16..80 | (covered)
    The pointer comes in, and heads for Cancel.
         0..64 | Couldn't send cat.png [Retry], 5.56s left
       72..112 | Saved notes.txt ×2, 1.9s left
      120..184 | Uploading trip.mov 10% [Cancel]  <- pointer
    A minute later the upload finishes, and the app withdraws a notice.
      * Saved notes.txt was dismissed
         0..64 | Couldn't send cat.png [Retry], 5.56s left
      120..184 | Uploaded trip.mov (Cancel), 6.26s left  <- pointer
    The user clicks Retry, and moves away.
      * Couldn't send cat.png was answered with Retry
         0..64 | Uploaded trip.mov [Open], 6.26s left
    The window comes back from an hour of being minimized.
         0..64 | Uploaded trip.mov [Open], 5.26s left
    The timer fires.
      * Uploaded trip.mov expired
    With pinning on, two lasting notices stay in view beside the news.
         0..40 | Offline
       48..112 | Uploading trip.mov 40% [Cancel]
      120..160 | Deleted cat.png [Undo], 6.14s left
      128..168 | (covered)
    The news passes.
      * Deleted cat.png expired
         0..40 | Offline
       48..112 | Uploading trip.mov 40% [Cancel]
      120..160 | Saved notes.txt, 2.9s left
    The news passes.
      * Saved notes.txt expired
         0..40 | Offline
       48..112 | Uploading trip.mov 40% [Cancel]
    """
}
