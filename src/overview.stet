// How a whole class is getting on, and the words that keep coming back.
import server/backend { Now, User }
import ../share/typing
import ./access
import ./reports { Tally }
import ./state { Plan, State }
import ./state_spec { is_timed, runs_class }
import ./workbook { Timing, Workbook }

pub data Score { right: Int, out_of: Int }

pub data ChildSummary {
  key id: Text,
  name: Text,
  has_own_plan: Bool,
  tally: Tally,
  lists_marked: Int,
  last_score: Score?,
  timing: Timing,
  test_day: Moment,
}

pub data StuckChild { key id: Text, name: Text, times_missed: Int }

// `times_missed` is for all the children who have the word, including those who have learned it
// since.
pub data TrickyWord { key spelling: Text, times_missed: Int = 0, stuck: List<StuckChild> = [] }

pub data Overview { children: List<ChildSummary>, tricky_words: List<TrickyWord> }

export query of_class(user: User, db: State, now: Now, class_id: Text) -> Overview {
  claim succeeds == runs_class(db, user, class_id)
  claim if succeeds {
    every child in result.children { db.children.row(child.id)?.owner == class_id }
  }

  claim if succeeds {
    every child in result.children { is_timed(db, child.id, now, child.test_day, child.timing) }
  }

  class_words = access.words(db, user, class_id).for_children()
  var words =
    Map.of(class_words, word => (typing.key(word.spelling), TrickyWord { spelling: word.spelling }))
  var children = List<ChildSummary>()
  for pupil in access.pupils_in(db, user, class_id) {
    invariant every child in children { is_timed(db, child.id, now, child.test_day, child.timing) }

    book = access.workbook_of(db, pupil)
    (timing, test_day) = (book.timing(now), book.test_day())
    prove is_timed(db, pupil.id, now, test_day, timing)
    report = reports.report_on(book)
    add_misses(edit words, pupil, report)
    children.push(ChildSummary {
      id: pupil.id,
      name: pupil.child.name,
      has_own_plan: uses_plan(pupil.child.plan, book),
      tally: reports.tally_of(report),
      lists_marked: book.lists.size,
      last_score: book.lists.last().map(list => score_of(list)),
      timing,
      test_day,
    })
  }

  // One slip by one child isn't a pattern.
  words.retain((_, word) => word.times_missed >= 2 and not word.stuck.is_empty())
  Overview { children, tricky_words: words.values() }
}

fn uses_plan(plan: Plan, book: Workbook) -> Bool {
  plan.list_length is not none or not plan.own_words.is_empty() or not book.passed_over.is_empty()
}

// `rows` goes by the key of each spelling.
fn add_misses(edit rows: Map<Text, TrickyWord>, pupil: access.Pupil, report: [reports.WordReport]) {
  for word in report {
    if word.times_missed == 0 { continue }
    edit row = rows.get_or_insert(typing.key(word.spelling), TrickyWord { spelling: word.spelling })
    row.times_missed += word.times_missed
    if word.stage is :missed {
      row.stuck.push(StuckChild {
        id: pupil.id,
        name: pupil.child.name,
        times_missed: word.times_missed,
      })
    }
  }
}

fn score_of(list: state.MarkedList) -> Score {
  Score { right: list.marks.count(mark => mark.is_right), out_of: list.marks.size }
}
