// What the saved rows say about people and lists. This is for claims, and none of it runs.
import server/backend { User }
import server/private_rows
import ./choosing { Entry }
import ./choosing_spec {
  entries_of, has_more_to_learn, starts_at, is_passed_over, list_called_for, words_called_for,
}
import ./history { standing_in }
import ./old_words { without_repeats }
import ./progress { Mark }
import ./roles { Role }
import ./spelling { Word }
import ./state { Child, MarkedList, Plan, Settings, State }
import ./workbook { Timing }

// A proof's texts and numbers have no limits, so these give them the code's.
pub type Id = Text where it.size <= Size.max_items()
pub type Count = Int where 0 <= it <= Size.max_items()

// ## People

// Whether they teach this class, or are an admin.
pub spec fn runs_class(db: State, user: User, class_id: Id) -> Bool {
  class = db.classes.row(class_id) else return false
  user.role >= Role.admin.rank()
    or (user.role >= Role.teacher.rank() and class.teacher_id == user.id)
}

pub spec fn runs_class_of(db: State, user: User, child_id: Id) -> Bool {
  db.children.row(child_id) is some(stored) and runs_class(db, user, stored.owner)
}

pub spec fn is_parent_of(db: State, user_id: Id, child_id: Id) -> Bool {
  stored = db.children.row(child_id) else return false
  stored.read(private_rows.read_as(stored.owner)) is some(child) and child.parent_ids.has(user_id)
}

pub spec fn may_see(db: State, user: User, child_id: Id) -> Bool {
  is_parent_of(db, user.id, child_id) or runs_class_of(db, user, child_id)
}

// Whether the child's record and all of their lists are the same in both.
pub spec fn child_is_unchanged(before: State, after: State, child_id: Id) -> Bool {
  identical(after.children.row(child_id), before.children.row(child_id))
    and every key: (Text, Int) {
      key.0 != child_id or identical(after.lists.row(key), before.lists.row(key))
    }
}

// ## Lists

pub spec fn lists_marked(db: State, child_id: Id) -> Int { db.lists.count_in(:under(child_id)) }

pub spec fn record_of(db: State, child_id: Id) -> Child? {
  stored = try db.children.row(child_id)
  stored.read(private_rows.read_as(stored.owner))
}

pub spec fn plan_of(db: State, child_id: Id) -> Plan? { record_of(db, child_id)?.plan }

pub spec fn settings_with(plan: Plan, settings: Settings) -> Settings {
  if plan.list_length is some(list_length) {
    Settings { ..settings, list_length }
  } else {
    settings
  }
}

pub spec fn settings_for(db: State, child_id: Id) -> Settings? {
  class = try db.classes.row(try db.children.row(child_id)?.owner)
  settings_with(try plan_of(db, child_id), class.settings)
}

pub spec fn words_of(db: State, class_id: Str) -> [Word] {
  without_repeats(db.words.row(class_id)?.in_order else [])
}

pub spec fn class_words_for(db: State, child_id: Id) -> [Word] {
  class_id = db.children.row(child_id)?.owner else return []
  words_of(db, class_id)
}

// The words that they have after their first `count` lists.
pub spec fn words_for(db: State, child_id: Id, count: Count) -> [Word] {
  plan = plan_of(db, child_id) else return []
  words_called_for(history_of(db, child_id, count), class_words_for(db, child_id), plan)
}

pub spec fn marked_list(db: State, child_id: Id, number: Size) -> MarkedList? {
  db.lists.row((child_id, number))?.read(private_rows.read_as(child_id))
}

pub spec fn marks_in(db: State, child_id: Id, number: Size) -> [Mark] {
  marked_list(db, child_id, number)?.marks else []
}

// The marks of their first `count` lists.
pub spec fn history_of(db: State, child_id: Id, count: Count) -> [List<Mark>] {
  range_list(0, count).map(index => marks_in(db, child_id, index + 1))
}

// Whether it's one of their words, and was on a list of theirs that has been marked.
pub spec fn has_tried(db: State, child_id: Id, text: Str) -> Bool {
  count = lists_marked(db, child_id)
  count <= Size.max_items() and any word in words_for(db, child_id, count) {
    word.spelling == text and standing_in(history_of(db, child_id, count), word) != :untried
  }
}

// The list that should follow their first `count`.
pub spec fn list_after(db: State, child_id: Id, count: Count) -> [Entry] {
  settings = settings_for(db, child_id) else return []
  list_called_for(
    history_of(db, child_id, count),
    words_for(db, child_id, count),
    settings.list_length,
    settings.check_gap,
    settings.kept_places,
  )
}

// Whether this list has been marked, as have all before it, and is the one that those called for.
pub spec fn was_set(db: State, child_id: Id, number: Int) -> Bool {
  1 <= number <= Size.max_items() + 1
    and (every past in 1..=number { marked_list(db, child_id, past) is not none })
    and not marks_in(db, child_id, number).is_empty()
    and entries_of(marks_in(db, child_id, number)) == list_after(db, child_id, number - 1)
}

pub proof fn same_rows_give_same_list(a: State, b: State, child_id: Id, count: Count) {
  require settings_for(a, child_id) == settings_for(b, child_id)
  require class_words_for(a, child_id) == class_words_for(b, child_id)
  require plan_of(a, child_id) == plan_of(b, child_id)
  require every past in 1..=count {
    a.lists.row((child_id, past)) == b.lists.row((child_id, past))
  }

  claim list_after(a, child_id, count) == list_after(b, child_id, count)

  prove history_of(a, child_id, count) == history_of(b, child_id, count)
}

// ## Test days

pub spec fn has_list(db: State, child_id: Id) -> Bool {
  count = lists_marked(db, child_id)
  count <= Size.max_items()
    and plan_of(db, child_id) is some(plan)
    and has_more_to_learn(history_of(db, child_id, count), class_words_for(db, child_id), plan)
}

// What their test day is counted from.
pub spec fn week_began(db: State, child_id: Id) -> Moment? {
  stored = try db.children.row(child_id)
  child = try stored.read(private_rows.read_as(stored.owner))
  count = lists_marked(db, child_id)
  if count > Size.max_items() { return none }
  if child.late_list is some(late) and late.number == count + 1 { return late.given_at }
  if count == 0 { child.added_at } else { marked_list(db, child_id, count)?.marked_at }
}

// Whether a week begins now for each child who has just been given a list, and for nobody else.
pub spec fn weeks_follow_lists(before: State, after: State, now: Moment) -> Bool {
  every id: Id {
    week_began(after, id)
      == if has_list(after, id) and not has_list(before, id) {
        some(now)
      } else {
        week_began(before, id)
      }
  }
}

// Whether this record of a child has the right week for when their class has these words.
pub spec fn has_right_week(
  db: State,
  child_id: Id,
  child: Child,
  class_words: [Word],
  now: Moment,
) -> Bool {
  opaque

  saved = record_of(db, child_id) else return false
  count = lists_marked(db, child_id)
  if count > Size.max_items() or child.added_at != saved.added_at { return false }
  if has_list(db, child_id)
      or not has_more_to_learn(history_of(db, child_id, count), class_words, child.plan) {
    return child.late_list == saved.late_list
  }

  child.late_list is some(late) and late.number == count + 1 and late.given_at == now
}

pub proof fn right_weeks_follow_lists(before: State, after: State, now: Moment) {
  require identical(after.lists, before.lists)
  require every id: Id {
    (record_of(after, id) == record_of(before, id)
        and class_words_for(after, id) == class_words_for(before, id))
      or (record_of(after, id) is some(child)
        and has_right_week(before, id, child, class_words_for(after, id), now))
  }

  claim weeks_follow_lists(before, after, now)

  same_lists_same_history(before, after)
}

pub proof fn same_lists_same_history(a: State, b: State) {
  require identical(a.lists, b.lists)
  claim every id: Id {
    if lists_marked(a, id) <= Size.max_items() {
      history_of(a, id, lists_marked(a, id)) == history_of(b, id, lists_marked(b, id))
    }
  }
}

// Whether no child has gained a list, lost one, or had their test day moved.
pub spec fn weeks_are_unchanged(before: State, after: State) -> Bool {
  every id: Id {
    has_list(after, id) == has_list(before, id) and week_began(after, id) == week_began(before, id)
  }
}

// Whether a screen that shows this test day and timing is right.
pub spec fn is_timed(
  db: State,
  child_id: Id,
  now: Moment,
  test_day: Moment,
  timing: Timing,
) -> Bool {
  began = week_began(db, child_id) else return false
  test_day == began + 24h * 7
    and (timing is :idle) == not has_list(db, child_id)
    and (timing is :overdue) == (has_list(db, child_id) and now >= began + 24h * 10)
}

// What a family can rely on after a change to the words, at any time `now`.
pub proof fn test_days_are_fair(
  before: State,
  after: State,
  changed_at: Moment,
  id: Id,
  now: Moment,
  test_day: Moment,
  timing: Timing,
) {
  require weeks_follow_lists(before, after, changed_at), is_timed(after, id, now, test_day, timing)
  claim if not has_list(before, id) and timing is :overdue { now >= changed_at + 24h * 10 }
  claim if has_list(before, id) and has_list(after, id) {
    is_timed(before, id, now, test_day, timing)
  }
}

// ## Plans

pub spec fn is_passed_over_for(db: State, child_id: Id, word: Word) -> Bool {
  count = lists_marked(db, child_id)
  count <= Size.max_items()
    and plan_of(db, child_id) is some(plan)
    and is_passed_over(history_of(db, child_id, count), plan, word)
}

pub spec fn is_started_at(db: State, child_id: Id, start: Int) -> Bool {
  count = lists_marked(db, child_id)
  count <= Size.max_items()
    and plan_of(db, child_id) is some(plan)
    and starts_at(history_of(db, child_id, count), class_words_for(db, child_id), plan, start)
}

pub spec fn only_changes_record(before: State, after: State, child_id: Id) -> Bool {
  identical(after, State { ..before, children: after.children })
    and after.children.differs_only_at(before.children, child_id)
}

// What any other child can rely on after a change to a plan. Progress goes by their words and
// marks.
pub proof fn others_are_untouched(
  before: State,
  after: State,
  planned: Id,
  other: Id,
  count: Count,
) {
  require only_changes_record(before, after, planned), other != planned
  claim child_is_unchanged(before, after, other)
  claim words_for(after, other, count) == words_for(before, other, count)
  claim list_after(after, other, count) == list_after(before, other, count)
  claim week_began(after, other) == week_began(before, other)
}
