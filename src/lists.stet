// A child's weekly lists, which a parent or their teacher reads aloud and marks.
import calls { Seen }
import server/backend { Now, Tx, User }
import server/private_rows { Private }
import ../share/marking { list_has_changed }
import ./access
import ./account
import ./choosing
import ./choosing_spec { entries_of }
import ./progress
import ./state { MarkedList, State }
import ./state_spec {
  Id, has_list, is_timed, list_after, lists_marked, marked_list, marks_in, may_see,
  same_rows_give_same_list, settings_for, was_set,
}
import ./workbook { Workbook }

pub type Entry = choosing.Entry
pub type Mark = progress.Mark
pub type Reason = progress.Reason
pub type Timing = workbook.Timing

pub data OpenList { child_id: Text, number: Int, entries: List<Entry> }

pub data PastList { key number: Int, marks: List<Mark>, marked_by: Text, marked_at: Moment }

pub data Week {
  child_name: Text,
  class_name: Text,
  taught_class_id: Text?,  // It's none for a parent, who can't open the class.
  list: OpenList,
  test_day: Moment,
  timing: Timing,
}

fn open_list(child_id: Str, book: Workbook) -> OpenList {
  OpenList { child_id, number: book.lists.size + 1, entries: book.open_list() }
}

fn week_of(db: State, user: User, pupil: access.Pupil, now: Moment) -> Week {
  proved require pupil.is_saved_in(db)
  claim if succeeds { is_open_list(db, pupil.id, result.list) }
  claim if succeeds { is_timed(db, pupil.id, now, result.test_day, result.timing) }

  book = access.workbook_of(db, pupil)
  Week {
    child_name: pupil.child.name,
    class_name: book.settings.name,
    taught_class_id: if access.manages(db, user, pupil) { pupil.class_id } else { none },
    list: open_list(pupil.id, book),
    test_day: book.test_day(),
    timing: book.timing(now),
  }
}

export query this_week(user: User, db: State, now: Now, child_id: Text) -> Week {
  claim succeeds == may_see(db, user, child_id)

  claim if succeeds { is_open_list(db, child_id, result.list) }
  claim if succeeds { result.list.entries.is_empty() == not has_list(db, child_id) }
  claim if succeeds { is_timed(db, child_id, now, result.test_day, result.timing) }

  claim if succeeds {
    result.list.entries.all_distinct(entry => entry.word.key())
      and settings_for(db, child_id) is some(settings)
      and result.list.entries.size <= settings.list_length
  }

  week_of(db, user, access.pupil(db, user, child_id), now)
}

export query of_my_children(user: User, db: State, now: Now) -> List<Week> {
  claim succeeds and every week in result { may_see(db, user, week.list.child_id) }

  claim if succeeds {
    every week in result { is_open_list(db, week.list.child_id, week.list) }
  }

  claim if succeeds {
    every week in result {
      is_timed(db, week.list.child_id, now, week.test_day, week.timing)
    }
  }

  access.own_children(db, user).map(pupil => week_of(db, user, pupil, now))
}

// Gives the first list first.
export query past(user: User, db: State, child_id: Text) -> List<PastList> {
  claim succeeds == may_see(db, user, child_id)
  claim if succeeds {
    result.size == lists_marked(db, child_id) and every index, list in result {
      marked_list(db, child_id, index + 1) is some(saved)
        and (list.number, list.marks, list.marked_at) == (index + 1, saved.marks, saved.marked_at)
        and list.marked_by == (db.names.row(saved.marked_by) else "")
    }
  }

  // privacy.stet needs to know that this adds no refusal of its own.
  claim if fails {
    fails calls.CallError(refusal)
      and access.pupil(db, user, child_id) fails reason
      and identical(refusal, reason)
  }

  var found = List<PastList>()
  for index, list in access.workbook_of(db, access.pupil(db, user, child_id)).lists {
    found.push(PastList {
      number: index + 1,
      marks: list.marks,
      marked_by: account.name_of(db, list.marked_by),
      marked_at: list.marked_at,
    })
  }

  found
}

// `right` has the words that were ticked. The rest of the list was missed.
export mutation mark(
  user: User,
  edit db: State,
  edit tx: Tx,
  seen: Seen<OpenList>,
  right: List<Text>,
) {
  spec shown = seen.value
  spec key = (shown.child_id, shown.number)

  // The right person can mark the list that's open, and nothing else can be marked.
  claim succeeds
    == (may_see(old db, user, shown.child_id)
      and is_open_list(old db, shown.child_id, shown)
      and ticks_fit(shown.entries, right))

  // What's saved is the list that they were looking at, with their ticks and their name.
  claim if succeeds {
    record_ticks(marks_in(db, shown.child_id, shown.number), shown.entries, right)
      and marked_list(db, shown.child_id, shown.number)?.marked_by == user.id
  }

  claim if succeeds { was_set(db, shown.child_id, shown.number) }

  // It wasn't marked before, and no other list is touched.
  claim if succeeds {
    (old db).lists.row(key) is none and db.lists.differs_only_at((old db).lists, key)
  }

  claim if fails { identical(db, old db) }

  pupil = access.pupil(db, user, seen.value.child_id)
  book = access.workbook_of(db, pupil)
  check_unmarked(db, book, seen.value.number)
  list = open_list(pupil.id, book)
  seen.check_unchanged(list, list_has_changed)

  marked = MarkedList {
    marks: marks_for(list.entries, right),
    marked_by: user.id,
    marked_at: tx.now,
  }

  db.lists.insert((pupil.id, list.number), Private(pupil.id, marked))
  proof same_rows_give_same_list(old db, db, pupil.id, book.lists.size)
  prove every number in 1..list.number {
    marked_list(db, pupil.id, number) == book.lists[number - 1]
  }
}

fn check_unmarked(db: State, book: Workbook, number: Int) {
  if number < 1 or number > book.lists.size { return }
  marker = account.name_of(db, book.lists[number - 1].marked_by)
  fail calls.invalid("{marker} has already marked this list, so these ticks weren't saved.")
}

fn marks_for(entries: [Entry], right: [Text]) -> List<Mark> {
  claim succeeds == ticks_fit(entries, right)
  claim if succeeds { record_ticks(result, entries, right) }

  if entries.is_empty() { fail calls.invalid("There are no words to mark.") }
  if not right.all(ticked => entries.any(entry => entry.word.spelling == ticked)) {
    fail calls.invalid("One of those words isn't on this list.")
  }

  entries.map(entry => Mark {
    word: entry.word,
    reason: entry.reason,
    is_right: right.has(entry.word.spelling),
  })
}

// Whether it's the list that this child's marks, their plan and their class call for.
spec fn is_open_list(db: State, child_id: Id, list: OpenList) -> Bool {
  count = lists_marked(db, child_id)
  list.child_id == child_id
    and list.number == count + 1
    and count <= Size.max_items()
    and list.entries == list_after(db, child_id, count)
}

spec fn ticks_fit(entries: [Entry], right: [Text]) -> Bool {
  not entries.is_empty() and every ticked in right {
    any entry in entries { entry.word.spelling == ticked }
  }
}

// Whether the marks have just the list's words and reasons, and just the ticked words are right.
spec fn record_ticks(marks: [Mark], entries: [Entry], right: [Text]) -> Bool {
  entries_of(marks) == entries
    and every mark in marks { mark.is_right == right.has(mark.word.spelling) }
}
