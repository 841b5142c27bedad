test "a word repeats another whatever its capitals or its sentence" {
  (march, may) = (Word { spelling: "March" }, Word { spelling: "May" })
  expect has_no_repeats([march, may])
  expect not has_no_repeats([march, may, Word { spelling: "march", sentence: "We march." }])
}

// Every claim about lists takes `key` on trust, so only this would notice if it ran words together.
test "words differ by an accent, an apostrophe, a hyphen or a space, but not by capitals" {
  expect Word { spelling: "Éclair" }.key() == Word { spelling: "éCLAIR" }.key()
  pairs: [(Spelling, Spelling)] = [
    ("its", "it's"), ("resume", "résumé"), ("every day", "everyday"), ("re-sign", "resign"),
    ("bee", "been"),
  ]
  for (one, other) in pairs {
    expect Word { spelling: one }.key() != Word { spelling: other }.key()
  }
}
