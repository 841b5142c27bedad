// What it takes to prove that the sample's lists keep `State.rules`, as any others have to.
part of sample

spec fn has_the_lists_called_for(book: Workbook) -> Bool {
  every n, list in book.lists {
    not list.marks.is_empty()
      and entries_of(list.marks) == list_called_for(
        book.history()[..n],
        book.words,
        book.settings.list_length,
        book.settings.check_gap,
        book.settings.kept_places,
      )
  }
}

spec fn adds_only_set_lists(before: State, after: State) -> Bool {
  every key: (Text, Int) {
    identical(after.lists.row(key), before.lists.row(key)) or was_set(after, key.0, key.1)
  }
}

spec fn only_adds_lists(before: State, after: State) -> Bool {
  identical(after, State { ..before, lists: after.lists })
    and after.lists.has_same_origin(before.lists)
    and lists_stay(before, after)
}

spec fn lists_stay(before: State, after: State) -> Bool {
  every key: (Text, Int) {
    before.lists.row(key) is none or identical(after.lists.row(key), before.lists.row(key))
  }
}

proof fn set_lists_stay_set(before: State, after: State) {
  require identical(after.classes, before.classes), identical(after.words, before.words)
  require every id: Text {
    before.children.row(id) is none or after.children.row(id) == before.children.row(id)
  }

  require lists_stay(before, after)
  claim every key: (Text, Int) {
    if was_set(before, key.0, key.1) { was_set(after, key.0, key.1) }
  } by {
    prove every past in 1..=key.1 {
      marked_list(before, key.0, past) is not none
        and before.lists.row((key.0, past)) == after.lists.row((key.0, past))
    }
  }
}
