test "a start that an earlier release saved passes over the same words" {
  (own_words, because) = ([Word { spelling: "Said" }], Word { spelling: "Be\u{ad}cause" })
  saved = PlanV1 {
    list_length: 2,
    own_words: own_words.list(),
    before_start: ["be\u{ad}cause", "ant"],
  }

  expect Plan.upgrade(saved)
    == Plan { list_length: 2, own_words: own_words.list(), before_start: [because.key(), "ant"] }
}
