// What a child's marked lists say about a word. This is for claims, and none of it runs.
import ./progress { Mark, Standing }
import ./spelling { Word, spec_key }

pub spec fn standing_in(lists: [List<Mark>], word: Word) -> Standing {
  latest = lists.last() else return :untried
  standing_with(standing_in(lists[..lists.size - 1], word), latest, lists.size, spec_key(word))
}

// A word's standing goes by the last time that the child was tested on it, until it passes a check.
// An earlier release may have tested them again after that, on another form of the word.
pub spec fn standing_with(before: Standing, marks: [Mark], number: Int, key: Text?) -> Standing {
  claim if before is :mastered or every mark in marks { spec_key(mark.word) != key } {
    result == before
  }

  claim if before != :mastered and marks.all_distinct(mark => spec_key(mark.word)) {
    every mark in marks {
      if spec_key(mark.word) == key { result == standing_from(mark, number) }
    }
  }

  claim if result is :untried {
    before is :untried and every mark in marks { spec_key(mark.word) != key }
  }

  claim result == before or any mark in marks {
    spec_key(mark.word) == key and result == standing_from(mark, number)
  }

  last = marks.last() else return before
  so_far = standing_with(before, marks[..marks.size - 1], number, key)
  if so_far is :mastered or spec_key(last.word) != key {
    so_far
  } else {
    standing_from(last, number)
  }
}

pub proof fn standing_goes_by_key(lists: [List<Mark>], a: Word, b: Word) {
  claim if spec_key(a) == spec_key(b) { standing_in(lists, a) == standing_in(lists, b) }

  if not lists.is_empty() { standing_goes_by_key(lists[..lists.size - 1], a, b) }
}

spec fn standing_from(mark: Mark, list_number: Int) -> Standing {
  if not mark.is_right { return :missed }
  if mark.reason is :check { :mastered } else { :learned(list_number) }
}
