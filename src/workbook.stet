// All that a child's list and progress are worked out from.
import ./choosing { Division, Entry }
import ./choosing_spec { has_more_to_learn, is_passed_over, list_called_for, words_called_for }
import ./history { standing_in }
import ./progress { Mark, Progress }
import ./spelling { Word }
import ./state { Child, LateList, MarkedList, Plan, Settings }

// The settings and the words are always the child's, as their plan has them.
pub data Workbook {
  settings: Settings,
  words: List<Word>,
  passed_over: List<Word> = [],  // These are the class's, and aren't in `words`.
  lists: List<MarkedList>,       // from the first on
  started_at: Moment,
  late_list: LateList? = none,
}

// A child is `:idle` if they have no list, because they've mastered every word or there are none.
pub type Timing = practicing | due | overdue | idle

const day = 24h

pub fn Workbook.of(
  child: Child,
  class_settings: Settings,
  take class_words: List<Word>,
  take lists: List<MarkedList>,
) -> Workbook {
  spec all = old class_words
  claim result.words == words_called_for(result.history(), all, child.plan)
  claim if all.all_distinct(word => word.key()) { result.words.all_distinct(word => word.key()) }
  claim result.passed_over == all.filter(word => is_passed_over(result.history(), child.plan, word))

  // Most children have their class's words, and are spared the search.
  plan = child.plan
  Division { words, passed_over } = if plan.own_words.is_empty() and plan.before_start.is_empty() {
    prove all.count(word => is_passed_over(lists.map(list => list.marks), plan, word)) == 0
    Division { words: class_words, passed_over: [] }
  } else {
    choosing.divide(class_words, plan, progress_in(lists))
  }

  list_length = plan.list_length else class_settings.list_length
  Workbook {
    settings: Settings { ..class_settings, list_length },
    words,
    passed_over,
    lists,
    started_at: child.added_at,
    late_list: child.late_list,
  }
}

pub spec fn Workbook.history(self) -> [List<Mark>] { @lists.map(list => list.marks) }

pub fn Workbook.so_far(self) -> Progress {
  claim result.history == @history()

  progress_in(@lists)
}

fn progress_in(lists: [MarkedList]) -> Progress {
  Progress.after(lists.map(list => copy list.marks))
}

// Gives the record of this book's child for when they have this plan, and their class has these
// words. If that gives them a list after none, their week starts now.
pub fn Workbook.replan(self, child: Child, plan: Plan, class_words: [Word], now: Moment) -> Child {
  spec gains = (every word in @words { standing_in(@history(), word) is :mastered })
    and has_more_to_learn(@history(), class_words, plan)
  claim identical(result, Child { ..child, plan, late_list: result.late_list })
  claim if gains {
    result.late_list is some(late) and late.number == @lists.size + 1 and late.given_at == now
  } else {
    result.late_list == child.late_list
  }

  so_far = @so_far()
  gains_list = so_far.has_mastered(@words) and choosing.has_words_left(class_words, plan, so_far)
  if not gains_list { return Child { ..child, plan } }
  Child { ..child, plan, late_list: LateList { number: @lists.size + 1, given_at: now } }
}

// The list that's waiting to be marked. It isn't saved until then, so it can't fall out of step
// with the teacher's words and settings.
pub fn Workbook.open_list(self) -> List<Entry> {
  claim result == list_called_for(
    @history(),
    @words,
    @settings.list_length,
    @settings.check_gap,
    @settings.kept_places,
  )
  claim result.size <= @settings.list_length
  claim if @words.all_distinct(word => word.key()) {
    result.all_distinct(entry => entry.word.key())
  }

  // No new word has a place while a missed one is left out.
  claim if any entry in result { standing_in(@history(), entry.word) is :untried } {
    every word in @words {
      if standing_in(@history(), word) is :missed {
        any entry in result { entry.word == word }
      }
    }
  }

  choosing.next_list(
    @words,
    @so_far(),
    @settings.list_length,
    @settings.check_gap,
    @settings.kept_places,
  )
}

// This goes by the order of events and not by their times, since a clock can be set back.
pub fn Workbook.test_day(self) -> Moment {
  week_began = match @late_list {
    some(late) if late.number == @lists.size + 1 => late.given_at
    else => @lists.last()?.marked_at else @started_at
  }

  week_began + day * 7
}

// Families don't test at the same hour each week, so there's some slack on each side.
pub fn Workbook.timing(self, now: Moment) -> Timing {
  claim (result is :idle) == every word in @words { standing_in(@history(), word) is :mastered }
  claim (result is :overdue) == (result != :idle and now >= @test_day() + day * 3)

  if @open_list().is_empty() { return :idle }
  if now < @test_day() - day { return :practicing }
  if now < @test_day() + day * 3 { :due } else { :overdue }
}
