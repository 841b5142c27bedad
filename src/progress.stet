// Where a child stands with each word. This is never saved, but worked out from their marks.
import ./history { standing_in, standing_with }
import ./spelling { Word, spec_key }

// Why a word is on a list. These are in the order in which they take places.
pub type Reason = missed | check | new

pub data Mark { word: Word, reason: Reason, is_right: Bool }

pub type Standing = untried | missed | learned(in_list: Int) | mastered

table standing_after(is_right: Bool, reason: Reason, list_number: Int) -> Standing {
  false | _      | _ => :missed
  true  | :check | _ => :mastered
  true  | _      | _ => :learned(list_number)
}

pub type Progress {
  pub readonly lists_marked: Int = 0,
  standings: Map<Text, Standing> = Map(),  // by the word's key
  pub readonly history: ProofOnly<List<List<Mark>>> = proof_only([]),
}
  claim @lists_marked == @history.size and @lists_marked <= Size.max_items()
  claim every word: Word {
    if spec_key(word) is some(key) {
      (@standings.get(key) else :untried) == standing_in(@history, word)
    }
  }

pub fn Progress.new() -> Progress { Progress {} }

// `lists` has the marks of each of a child's lists, from the first on.
pub fn Progress.after(lists: [List<Mark>]) -> Progress {
  claim result.history == lists
  claim every word: Word { result.standing(word) == standing_in(lists, word) }

  var progress = Progress()
  for marks in lists { progress.add_list(marks) }
  progress
}

pub fn Progress.next_number(self) -> Int { @lists_marked + 1 }

pub fn Progress.standing(self, word: Word) -> Standing {
  claim result == standing_in(@history, word)

  @standings.get(word.key()) else :untried
}

pub fn Progress.has_mastered(self, words: [Word]) -> Bool {
  claim result == every word in words { standing_in(@history, word) is :mastered }

  words.all(word => @standing(word) is :mastered)
}

pub fn Progress.add_list(edit self, marks: [Mark]) {
  require @lists_marked < Size.max_items()

  claim @lists_marked == old @lists_marked + 1
  claim @history == old @history + [marks]

  // A mastered word stays so, whatever is marked later.
  claim every word: Word {
    if (old self).standing(word) is :mastered { @standing(word) is :mastered }
  }

  // Any list that's set is like this, though one from an earlier release may not be.
  spec is_usual = marks.all_distinct(mark => spec_key(mark.word))
    and every mark in marks { (old self).standing(mark.word) != :mastered }

  // A word that was on the list is a missed word just if it wasn't ticked.
  claim if is_usual {
    every mark in marks { (@standing(mark.word) is :missed) == not mark.is_right }
  }

  // It's mastered just if it was ticked at its check.
  claim if is_usual {
    every mark in marks {
      (@standing(mark.word) is :mastered) == (mark.is_right and mark.reason is :check)
    }
  }

  // Any other tick means that it was learned in this list, which its check is counted from.
  claim if is_usual {
    every mark in marks {
      if mark.is_right and mark.reason != :check { @standing(mark.word) == :learned(@lists_marked) }
    }
  }

  // Any other word stays as it was, so a missed word that had no place isn't forgotten.
  claim every word: Word {
    (any mark in marks { mark.word.key() == word.key() }) or @standing(word) == old @standing(word)
  }

  @lists_marked += 1
  for at, mark in marks {
    invariant every word: Word {
      if spec_key(word) is some(key) {
        (@standings.get(key) else :untried)
          == standing_with(standing_in(@history, word), marks[..at], @lists_marked, key)
      }
    }

    tested = mark.word.key()
    prove spec_key(mark.word) == tested
    prove marks[..at + 1][..at] == marks[..at]
    edit standing = @standings.get_or_insert(tested, :untried)
    if standing is not :mastered {
      standing = standing_after(mark.is_right, mark.reason, @lists_marked)
    }
  }

  @history = proof_only(@history + [marks])
}
