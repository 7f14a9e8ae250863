// What a caller posts, and how long it takes to read.

import unicode

// A length on the screen. Window systems keep these in 32 bits.
pub type Pixels = Int where 0 <= it <= 0x7fff_ffff
pub type Extent = Pixels where it > 0

pub type Percent = Int where 0 <= it <= 100
pub type Delay = Duration where it > 0s

pub type Importance = low | normal | urgent

// How long a notice has to be readable before it expires.
pub type Lifetime = reading_time | exactly(Delay) | until_dismissed

// Which live notice a post is merged into: one that it repeats, any with the same key, or none.
pub type Merging = by_text | by_key(Text) | kept_apart

pub data Notice {
  text: Text,
  // The height that the caller needs to draw it, with its buttons.
  height: Extent,
  importance: Importance = :normal,
  // The labels of its action buttons.
  buttons: List<Text> = [],
  lifetime: Lifetime = :reading_time,
  // A notice that shows progress has no countdown, even at 100, until this is taken away.
  progress: Percent? = none,
  merging: Merging = :by_text,
}

// How fast the user reads.
pub data Pace {
  // The time to see that a notice is there.
  to_notice: Delay = 2s,
  // For each character of its text and its buttons. The default is about 170 words a minute.
  per_character: Duration where it >= 0s = 60ms,
  // The time to decide and reach for a button, if it has any.
  to_act: Duration where it >= 0s = 3s,
}

// A key names one job, so it's all that has to match.
pub fn Notice.merges_into(self, other: Notice) -> Bool {
  claim result == (@repeats(other) or (@merging is :by_key(key) and other.merging == :by_key(key)))

  if @merging is :by_key(_) { @merging == other.merging } else { @repeats(other) }
}

// A repeat mustn't cost the user a button, a warning or time to read, so those have to match too.
// Progress is never a repeat: it's a later stage of one job, or without a key, another job.
// It's inline because a post tries it on the whole line.
pub inline fn Notice.repeats(self, other: Notice) -> Bool {
  // All that a repeat can change is the height, and with a key, the text.
  spec text = if @merging is :by_key(_) { other.text } else { @text }

  claim result
    == (@merging is not :kept_apart
      and @progress is none
      and other == Notice { ..self, text, height: other.height })

  is_same_news = match @merging {
    :by_text => @text == other.text
    :by_key(_) => true
    :kept_apart => false
  }

  is_same_news
    and @merging == other.merging
    and @importance == other.importance
    and @buttons == other.buttons
    and @lifetime == other.lifetime
    and @progress is none
    and other.progress is none
}

// A higher rank goes ahead, whichever came first. Of two notices that are as important, one that
// expires goes ahead of one that doesn't, or a long upload would cover it until the end.
pub fn Notice.rank(self) -> Int {
  2 * Int(@importance) + if @expires() { 1 } else { 0 }
}

pub proof fn importance_ranks_first(a: Notice, b: Notice) {
  claim (a.rank() > b.rank())
    == if a.importance == b.importance {
      a.expires() and not b.expires()
    } else {
      a.importance is :urgent or b.importance is :low
    }
}

pub fn Notice.expires(self) -> Bool { @progress is none and @lifetime is not :until_dismissed }

// Returns how long the notice has to be readable, or none if it doesn't expire.
pub fn Notice.duration(self, pace: Pace) -> Delay? {
  spec micros_to_act = if @buttons.is_empty() { 0 } else { pace.to_act.micros() }

  claim (result is none) == (@progress is not none or @lifetime is :until_dismissed)
  claim if result is some(time) and @lifetime is :exactly(asked) { time == asked }
  claim if result is some(time) and @lifetime is :reading_time {
    time.micros() == min(pace.micros_to_read(@text, @buttons) + micros_to_act, longest_micros)
  }

  if @progress is not none { return none }

  match @lifetime {
    :reading_time => @reading_time(pace)
    :exactly(duration) => duration
    :until_dismissed => none
  }
}

fn Notice.reading_time(self, pace: Pace) -> Delay {
  var time: Delay = pace.to_notice + pace.time_for(@text)
  for at, label in @buttons {
    invariant time.micros() == min(pace.micros_to_read(@text, @buttons[..at]), longest_micros)

    time += pace.time_for(label)
  }

  if @buttons.is_empty() { time } else { time + pace.to_act }
}

// This counts characters and not words, since many scripts put no spaces between words.
fn Pace.time_for(self, text: Str) -> Duration { @per_character * unicode.grapheme_count(text) }

// A Duration stops growing here, at about 36,000 years.
const longest_micros = 1 << 60

spec fn Pace.micros_to_read(self, text: Str, labels: [Text]) -> Int {
  characters = unicode.grapheme_count(text) + labels.sum(label => unicode.grapheme_count(label))
  @to_notice.micros() + @per_character.micros() * characters
}
