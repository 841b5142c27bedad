// How one child is getting on.
import server/backend { User }
import ./access
import ./progress { Standing }
import ./state { State }
import ./state_spec { has_tried, may_see }
import ./workbook { Workbook }

pub type Stage = mastered | learned | missed | untried

pub data WordReport { key spelling: Text, stage: Stage, times_missed: Int }

// How many of the child's words are at each stage.
pub data Tally { mastered: Int, learned: Int, missed: Int, untried: Int }

// The words that are still to come are counted in `tally`, and left out of `words`.
pub data ChildReport { tally: Tally, words: List<WordReport> }

export query of_child(user: User, db: State, child_id: Text) -> ChildReport {
  claim succeeds == may_see(db, user, child_id)

  // A parent learns of no word that their child hasn't been tested on.
  claim if succeeds {
    every word in result.words { has_tried(db, child_id, word.spelling) }
  }

  words = report_on(access.workbook_of(db, access.pupil(db, user, child_id)))
  ChildReport { tally: tally_of(words), words: words.filter(word => word.stage != :untried) }
}

// The report has each of the child's words, in order. One that they no longer have isn't counted.
pub fn report_on(book: Workbook) -> List<WordReport> {
  (so_far, misses) = (book.so_far(), misses_by_key(book))
  book.words.map(word => WordReport {
    spelling: word.spelling,
    stage: stage_of(so_far.standing(word)),
    times_missed: misses.get(word.key()) else 0,
  })
}

table stage_of(standing: Standing) -> Stage {
  :mastered   => :mastered
  :learned(_) => :learned
  :missed     => :missed
  :untried    => :untried
}

fn misses_by_key(book: Workbook) -> Map<Text, Int> {
  var misses = Map<Text, Int>()
  for list in book.lists {
    for mark in list.marks {
      if not mark.is_right { misses.get_or_insert(mark.word.key(), 0) += 1 }
    }
  }

  misses
}

pub fn tally_of(words: [WordReport]) -> Tally {
  Tally {
    mastered: words.count(word => word.stage is :mastered),
    learned: words.count(word => word.stage is :learned),
    missed: words.count(word => word.stage is :missed),
    untried: words.count(word => word.stage is :untried),
  }
}
