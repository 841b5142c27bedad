// How a whole class is getting on, and the words that keep coming back.
import server/backend { Now, User }
import ./access
import ./reports { Tally }
import ./state { State }
import ./state_spec { is_timed, runs_class }
import ./workbook { Timing }

pub data Score { right: Int, out_of: Int }

pub data ChildSummary {
  key id: Text,
  name: Text,
  has_own_plan: Bool,
  tally: Tally,
  lists_marked: Int,
  last_score: Score?,
  timing: Timing,
  test_day: Moment,
}

pub data StuckChild { key id: Text, name: Text, times_missed: Int }

// `times_missed` is for the whole class, including the children who have learned the word since.
pub data TrickyWord { key spelling: Text, times_missed: Int = 0, stuck: List<StuckChild> = [] }

pub data Overview { children: List<ChildSummary>, tricky_words: List<TrickyWord> }

export query of_class(user: User, db: State, now: Now, class_id: Text) -> Overview {
  claim succeeds == runs_class(db, user, class_id)
  claim if succeeds {
    every child in result.children { db.children.row(child.id)?.owner == class_id }
  }

  claim if succeeds {
    every child in result.children { is_timed(db, child.id, now, child.test_day, child.timing) }
  }

  var words = access.words(db, user, class_id).map(word => TrickyWord { spelling: word.spelling })
  var children = List<ChildSummary>()
  for pupil in access.pupils_in(db, user, class_id) {
    invariant every child in children { is_timed(db, child.id, now, child.test_day, child.timing) }

    book = access.workbook_of(db, pupil)
    report = reports.report_on(book)
    add_misses(edit words, pupil, report)
    children.push(ChildSummary {
      id: pupil.id,
      name: pupil.child.name,
      has_own_plan: pupil.child.plan.list_length is not none,
      tally: reports.tally_of(report),
      lists_marked: book.lists.size,
      last_score: book.lists.last().map(list => score_of(list)),
      timing: book.timing(now),
      test_day: book.test_day(),
    })
  }

  // One slip by one child isn't a pattern.
  words.retain(word => word.times_missed >= 2 and not word.stuck.is_empty())
  Overview { children, tricky_words: words }
}

// `words` and the report both have the year's words, in the same order.
fn add_misses(edit words: List<TrickyWord>, pupil: access.Pupil, report: [reports.WordReport]) {
  for at, word in report {
    words[at].times_missed += word.times_missed
    if word.stage is :missed {
      words[at].stuck.push(StuckChild {
        id: pupil.id,
        name: pupil.child.name,
        times_missed: word.times_missed,
      })
    }
  }
}

fn score_of(list: state.MarkedList) -> Score {
  Score { right: list.marks.count(mark => mark.is_right), out_of: list.marks.size }
}
