// What the server saves, and the rules that it follows. Rows are held in memory, and each change is
// synced to a log on disk before the reply is sent.
part rules
part upgrades

import server/members
import server/private_rows { Private }
import server/saved_state
import server/store
import ../share/typing
import ./choosing
import ./old_words { first_of_each, has_no_repeated_form, without_repeats }
import ./progress { Mark }
import ./roles { Role }
import ./second_opinion
import ./spelling { Word, has_no_repeats }
import ./state_spec { history_of, marked_list, was_set }

// A form shows the message that follows each `where`.
pub type UserName = Text
  where not it.is_blank() and it.char_count() <= 100, "Enter a name of up to 100 characters."

pub type ClassName = Text
  where not it.is_blank() and it.char_count() <= 60, "Enter a name of up to 60 characters."

pub type ListLength = Int where 1 <= it <= 30, "Choose from 1 to 30 words."

// A word that's learned in list 4 is due for its check in list 4 + this.
pub type CheckGap = Int where 2 <= it <= 12, "Choose from 2 to 12 lists."

// How many places a list keeps for new words, by putting off checks.
pub type KeptPlaces = Int where 0 <= it <= 15, "Choose from 0 to 15 places."

pub data Settings {
  name: ClassName,
  list_length: ListLength,
  check_gap: CheckGap = 3,
  kept_places: KeptPlaces = 0,
}

pub data Class { teacher_id: Text, settings: Settings }

// That's enough for the longest list in every week of a year.
pub const max_words = 1_600

// `in_order` is what the teacher sees and edits. Anything about a child goes by `for_children`.
pub data YearWords { in_order: List<Word> }
  where in_order.size <= max_words and has_no_repeated_form(in_order)

// If the class has two forms of a word, its children only get the first.
pub fn YearWords.for_children(take self) -> List<Word> {
  claim result == without_repeats(@in_order)

  // A plain word has just one form, so nearly every class is spared the search.
  if @in_order.all(word => typing.is_plain(word.spelling)) { return @in_order }
  first_of_each(@in_order)
}

pub type ChildName = Text
  where not it.is_blank() and it.char_count() <= 60, "Enter a name of up to 60 characters."

// That's enough for a whole year group. A class's overview takes time for each child.
pub const max_children = 300

// A list that a child was given after a time with none.
pub data LateList { number: Int, given_at: Moment }

pub const max_own_words = 100

// How one child's lists differ from their class's. Its version is in upgrades.stet.
pub data Plan {
  list_length: ListLength? = none,
  own_words: List<Word> = [],  // in the order entered

  // The keys of the class's words that their start passed over. A key has no effect while its word
  // is their own or isn't the class's, or once they've been tested on it.
  before_start: List<Text> = [],
} where own_words.size <= max_own_words and has_no_repeats(own_words)

pub data Child {
  name: ChildName,
  parent_ids: List<Text> = [],
  added_at: Moment,
  late_list: LateList? = none,  // their latest
  plan: Plan = Plan {},
}

pub data ChildIndexes { class: store.Index<Text>, parent: store.Index<Text> }

pub ChildIndexes is store.Indexes<Text, Private<Child>> {
  fn add_keys(edit self, _id: Text, stored: Private<Child>) {
    claim every id: Text {
      @class.has(id) == ((old @class).has(id) or id == stored.owner)
    }

    @class.add(stored.owner)
    for parent_id in stored.read_for_index(@parent).parent_ids { @parent.add(parent_id) }
  }
}

pub data MarkedList { marks: List<Mark>, marked_by: Text, marked_at: Moment }

pub type State {
  // By user id. Show these to others, and not email addresses.
  pub names: store.Table<Text, UserName> = store.Table(),
  pub classes: store.Table<Text, Class> = store.Table(),    // by id
  pub words: store.Table<Text, YearWords> = store.Table(),  // by class id

  // By id. A child's owner is their class.
  pub children: store.Table<Text, Private<Child>, store.InMemory, ChildIndexes> = store.Table(),

  // By the child's id, and the list's number from 1. A list's owner is that child.
  pub lists: store.Table<(Text, Int), Private<MarkedList>> = store.Table(),

  // When each person's latest invitation was sent, by user id.
  pub invited_at: store.Table<Text, Moment> = store.Table(),
}

pub State is store.Tables

pub const database = saved_state.Database<State>.new()

// Users sign in with an email address that they've shown is theirs. Their session is in a cookie.
pub const store_options: saved_state.Options = saved_state.Options {
  members: members.Options {
    token_transport: :cookie,
    names: :confirmed_emails,
    // This lets an admin who leaves be removed by another.
    top_role: Role.admin.rank(),
  },
  // Correcting a word rewrites each plan that passes it over. For the largest class, with the
  // longest words in the widest letters, that's more than the usual 64 MiB.
  max_change_bytes: 256 << 20,
}

pub State is saved_state.Stored {
  keeps_members = true
  keeps_jobs = true
  staff_role = Role.teacher.rank()  // The lowest rank for an export that takes `Staff`.

  // This runs after every change, whichever mutation, job or sign-up made it. If a rule is broken,
  // nothing is saved. Each `proved require` has `stet prove` show that no change breaks its rule,
  // and only does so here. Each rule's test is in rules.stet.
  fn rules(before: State, after: State, edit tx: saved_state.Tx) {
    // A new table won't compile until it's listed here.
    State { names: _, classes: _, words: _, children: _, lists: _, invited_at: _ } = after

    tx.guard_rule("only a teacher can set someone else's name", only_own_name(before, after, tx))

    classes_pass = tx.keeps_rule(
      "only its teacher or an admin changes a class",
      only_own_classes(before, after, tx),
    )
    proved require classes_pass

    words_pass = tx.keeps_rule(
      "only its teacher or an admin changes a class's words",
      only_own_words(before, after, tx),
    )
    proved require words_pass

    children_pass = tx.keeps_rule(
      "only their teacher or an admin changes a child, or who their parents are",
      only_own_children(before, after, tx),
    )
    proved require children_pass

    tx.guard_rule("a child only joins a class that has room", classes_have_room(before, after))

    marks_pass = tx.keeps_rule(
      "a list is marked once, and only goes when its child does",
      marks_stay(before, after),
    )
    proved require marks_pass

    markers_pass = tx.keeps_rule(
      "only a child's parent or teacher marks their list",
      only_own_lists(before, after, tx),
    )
    proved require markers_pass

    lists_pass = tx.keeps_rule(
      "a marked list is the one that the child was set",
      only_set_lists(before, after),
    )
    proved require lists_pass
  }

  fn invariants(before: State, after: State, edit checks: saved_state.Checks) {
    State { classes, words, children, lists, .. } = after

    nothing_left = classes.all_changes(before.classes, (id, _, _) => {
      classes.has(id) or (not words.has(id) and children.count_by(it => it.class, id) == 0)
    })

    checks.guard_rule("a class's words and children are deleted with it", nothing_left)

    no_lists_left = children.all_changes(before.children, (id, _, _) => {
      children.has(id) or lists.count_under(id) == 0
    })

    checks.guard_rule("a child's lists are deleted with them", no_lists_left)
  }
}
