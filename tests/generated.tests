// Turns generated numbers into sessions, for sessions.tests and model.tests to play.
import notices { Importance, Lifetime, Merging, Notice, Point, Shape }
import random

// Every number here picks from a few choices, so that steps often meet.
pub type Action =
  | post(u16)
  | update(u8, u16)
  | dismiss(u8)
  | act(u8)
  | point_at(u8)
  | point_again
  | leave
  | set_visible(Bool)
  | resize(u8)
  | advance

pub data Step { delay: u8, action: Action }

const delays: List<Duration> = [0s, 0s, 1us, 250ms, 499999us, 500ms, 1s, 1s, 2s, 1h, -1s]
const button_rows: List<List<Text>> = [["Undo"], ["Open"], ["Open", "Undo"]]

// The time since the previous step, which is negative for an event that's reported late.
pub fn Step.duration(self) -> Duration { delays[@delay % delays.size] }

pub fn notice_from(number: u16) -> Notice {
  var rng = random.new(number)
  lifetimes: List<Lifetime> = [:exactly(2s), :reading_time, :reading_time, :until_dismissed]
  key = if number % 4 == 0 { "j" } else { "k" }
  mergings: List<Merging> = [:by_text, :by_text, :by_key(key), :kept_apart]
  Notice {
    text: ["a", "bb"][rng.below(2)],
    height: [3, 40, 40, 70][rng.below(4)],
    importance: [Importance.low, :normal, :normal, :urgent][rng.below(4)],
    buttons: if rng.below(4) == 0 { button_rows[number % button_rows.size] } else { [] },
    lifetime: lifetimes[rng.below(4)],
    progress: if rng.below(8) == 0 { 50 } else { none },
    merging: mergings[rng.below(4)],
  }
}

pub fn shape_from(number: u8, may_pin: Bool) -> Shape {
  Shape {
    width: [360, 360, 100][number % 3],
    max_height: [600, 140, 50, 600][number % 4],
    max_shown: [3, 3, 1, 2, 9][number % 5],
    gap: [8, 0, 3, 20][number / 16 % 4],
    peek: [8, 50, 0, 2][number / 64],
    max_pinned: if may_pin { [2, 2, 1, 1, 0, 3, 99][number % 7] } else { 0 },
  }
}

pub fn label_from(number: u8) -> Text {
  if number < 128 { "Undo" } else { "Open" }
}

pub fn point_from(number: u8) -> Point { Point { x: 180, y: Int(number) - 4 } }

// A long session that keeps coming back to the same two dozen notices.
pub fn busy_session(seed: u64) -> List<Step> {
  var rng = random.new(seed)
  first_notice = rng.below(60_000)
  List.filled_by(400, _ => {
    number = u8(rng.below(256))
    notice = u16(first_notice + rng.below(24))
    action: Action = match rng.below(20) {
      0..=5 => :post(notice)
      6..=7 => :update(number, notice)
      8..=9 => :dismiss(number)
      10 => :act(number)
      11..=14 => :point_at(number / 2)
      15 => :leave
      16 => :set_visible(number >= 64)
      17 => :resize(number)
      18 => :point_again
      else => :advance
    }

    Step { delay: u8(rng.below(256)), action }
  })
}

// A session in which the pointer stays near the edge, and notices are closed as fast as they come,
// so that fans are often empty or full of holes.
pub fn clicking_session(seed: u64) -> List<Step> {
  var rng = random.new(seed)
  List.filled_by(100, _ => {
    number = u8(rng.below(256))
    action: Action = match rng.below(20) {
      0..=4 => :post(u16(rng.below(60_000)))
      5..=13 => :dismiss(number & 0b1111_1001)
      14..=16 => :point_at(number / 4)
      17 => :resize(number)
      18 => :set_visible(number >= 64)
      19 if number < 128 => :point_again
      else => :advance
    }

    Step { delay: u8(rng.below(256)), action }
  })
}
