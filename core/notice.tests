const saved = Notice { text: "Saved", height: 40 }

test "a longer text gets more time" {
  expect Notice { ..saved, text: "" }.duration(Pace {}) == 2s
  expect saved.duration(Pace {}) == 2300ms
  expect Notice { ..saved, text: "x".repeat(1000) }.duration(Pace {}) == 62s
}

test "characters are counted as a person sees them" {
  expect Notice { ..saved, text: "保存した🇯🇵" }.duration(Pace {}) == 2300ms
}

test "buttons add the time to read them and to act" {
  expect Notice { ..saved, buttons: ["Undo", "Open"] }.duration(Pace {}) == 5780ms
}

test "the caller can set the pace" {
  pace = Pace { to_notice: 1s, per_character: 100ms, to_act: 10s }
  expect Notice { ..saved, buttons: ["Undo"] }.duration(pace) == 11_900ms
}

test "a notice can have a time of its own, or none" {
  expect Notice { ..saved, lifetime: :exactly(9s) }.duration(Pace {}) == 9s
  expect Notice { ..saved, lifetime: :until_dismissed }.duration(Pace {}) is none
}

test "a notice that shows progress doesn't expire" {
  expect Notice { ..saved, progress: each(0, 100), lifetime: :exactly(9s) }.duration(Pace {})
    is none
}
