// The tests behind `State.rules`. They don't call access.stet, so they'd still catch a mistake
// there.
part of state

fn only_own_name(before: State, after: State, tx: saved_state.Tx) -> Bool {
  after.names.all_changes(before.names, (id, _, _) => id == tx.user_id)
    or tx.role >= Role.teacher.rank()
}

fn only_own_classes(before: State, after: State, tx: saved_state.Tx) -> Bool {
  classes = after.classes
  classes.all_old_rows(before.classes, class => acts_for(tx, class.teacher_id))
    and classes.all_new_values(before.classes, class => class.teacher_id, id => acts_for(tx, id))
}

fn only_own_words(before: State, after: State, tx: saved_state.Tx) -> Bool {
  after.words.all_changes(before.words, (class_id, _, _) => {
    before.is_taught_by(tx, class_id) or after.is_taught_by(tx, class_id)
  })
}

// It's inline so that a proof can follow it through a loop that edits children.
inline fn only_own_children(before: State, after: State, tx: saved_state.Tx) -> Bool {
  children = after.children
  children.all_old_rows(before.children, row => before.is_taught_by(tx, row.owner))
    and children.all_new_values(before.children, row => row.owner, id => after.is_taught_by(tx, id))
}

fn classes_have_room(before: State, after: State) -> Bool {
  after.children.all_new_values(
    before.children,
    row => row.owner,
    id => after.children.count_by(it => it.class, id) <= max_children,
  )
}

fn marks_stay(before: State, after: State) -> Bool {
  after.lists.all_changes(before.lists, (key, old_list, new_list) => {
    old_list is none or (new_list is none and not after.children.has(key.0))
  })
}

fn only_own_lists(before: State, after: State, tx: saved_state.Tx) -> Bool {
  after.lists.all_changes(before.lists, (key, _, new_list) => {
    new_list is none or after.may_mark(tx, key.0)
  })
}

fn only_set_lists(before: State, after: State) -> Bool {
  after.lists.all_changes(before.lists, (key, _, new_list) => {
    new_list is none or after.is_as_set(key.0, key.1)
  })
}

// ## Their helpers

fn acts_for(tx: saved_state.Tx, teacher_id: Str) -> Bool {
  tx.role >= Role.admin.rank() or (tx.role >= Role.teacher.rank() and tx.user_id == teacher_id)
}

fn State.is_taught_by(self, tx: saved_state.Tx, class_id: Str) -> Bool {
  @classes.get(class_id) is some(class) and acts_for(tx, class.teacher_id)
}

fn State.may_mark(self, tx: saved_state.Tx, child_id: Str) -> Bool {
  stored = @children.get(child_id) else return false
  child = stored.read(private_rows.read_as(stored.owner)) else return false
  child.parent_ids.has(tx.user_id) or @is_taught_by(tx, stored.owner)
}

// Whether a marked list has just the words that the child's earlier lists called for.
fn State.is_as_set(self, child_id: Str, number: Int) -> Bool {
  claim result == was_set(self, child_id, number)

  stored = @children.get(child_id) else return false
  plan = stored.read(private_rows.read_as(stored.owner))?.plan else return false
  settings = @classes.get(stored.owner)?.settings else return false
  class_words = first_of_each(@words.get(stored.owner)?.in_order else [])

  var earlier = List<List<Mark>>()
  for past in 1..number {
    invariant earlier.size == past - 1
    invariant every done in 1..past {
      marked_list(self, child_id, done)?.marks == earlier[done - 1]
    }

    earlier.push(@marks(child_id, past) else return false)
  }

  prove earlier == history_of(self, child_id, earlier.size)
  length = plan.list_length else settings.list_length
  words = second_opinion.expected_words(earlier, class_words, plan)
  expected =
    second_opinion.expected_list(earlier, words, length, settings.check_gap, settings.kept_places)

  marks = @marks(child_id, number) else return false
  number >= 1
    and not expected.is_empty()
    and expected == marks.map(mark => choosing.Entry { word: mark.word, reason: mark.reason })
}

fn State.marks(self, child_id: Str, number: Int) -> List<Mark>? {
  stored = try @lists.get((child_id, number))
  stored.read(private_rows.read_as(child_id))?.marks
}
