test "a word repeats another whatever its capitals or its sentence" {
  (march, may) = (Word { spelling: "March" }, Word { spelling: "May" })
  expect has_no_repeats([march, may])
  expect not has_no_repeats([march, may, Word { spelling: "march", sentence: "We march." }])
}
