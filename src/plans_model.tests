// Compares two children's plans with a plain model of the rules in NOTES.md, through drawn terms.
import calls
import server/scenarios { TestClient }
import ../share/typing { tidy }
import ./helpers { Form, day_number, days_later, enroll, tess_with_old_class, written }
import ./lists
import ./main { play }
import ./overview
import ./plans
import ./progress { Reason }
import ./reports { Stage }
import ./steps { Animal, Length, Places, Step, Who, take_step }

// ## The model

// The model has two children and one gap, and tells an own word by its capitals.
fn is_modeled(step: Step) -> Bool {
  step is not :add_child | :edit_family | :switch_settings | :capitalize(_) | :miss_all(_)
}

const mia = Who.first_child
const leo = Who.newest_child

data Card { stage: Stage = :untried, learned_in: Int = 0, misses: Int = 0 }

data Pupil {
  length: Length? = none,
  own: List<Animal> = [],
  passed: List<Animal> = [],
  passed_until_own: List<Animal> = [],
  cards: List<Card> = List.filled(5, Card {}),
  lists_marked: Int = 0,
  test_day: Int = 7,
}

data Model {
  year: List<Animal>,
  length: Length,
  places: Places = 0,
  pupils: List<Pupil> = [Pupil {}, Pupil {}],
}

fn Pupil.stage(self, word: Animal) -> Stage { @cards[Int(word)].stage }

// A child's own word is in capitals, to tell it from the class's.
fn Pupil.spelled(self, word: Animal) -> Text {
  if @own.has(word) { word.name.upper_ascii() } else { word.name }
}

fn Model.words(self, pupil: Pupil) -> List<Animal> {
  pupil.own + @year.filter(word => not pupil.own.has(word) and not pupil.passed.has(word))
}

fn Model.list(self, pupil: Pupil) -> List<(Animal, Reason)> {
  mine = @words(pupil)
  missed = mine.filter(word => pupil.stage(word) is :missed).map(word => (word, Reason.missed))
  fresh = mine.filter(word => pupil.stage(word) is :untried).map(word => (word, Reason.new))
  learned = mine.filter(word => pupil.stage(word) is :learned).map(word => (word, Reason.check))
  var due = learned.filter(it => pupil.cards[Int(it.0)].learned_in + 2 <= pupil.lists_marked + 1)
  length = pupil.length else @length
  kept = fresh.first_items(@places).first_items(length / 2)
  while not due.is_empty() and (missed + due + kept).size > length { _ = due.pop() }
  waiting = missed + due + fresh
  (if waiting.is_empty() { learned } else { waiting }).first_items(length).list()
}

fn Model.mark(edit self, who: Who, missed: Animal?, today: Int) {
  list = @list(@pupils[Int(who)])
  if list.is_empty() { return }
  edit pupil = @pupils[Int(who)]
  pupil.lists_marked += 1
  pupil.test_day = today + 7
  for (word, reason) in list {
    pupil.passed_until_own.retain(it => it != word)
    edit card = pupil.cards[Int(word)]
    card.learned_in = pupil.lists_marked
    card.stage = if word == missed {
      :missed
    } else if reason is :check {
      :mastered
    } else {
      :learned
    }

    if word == missed { card.misses += 1 }
  }
}

fn Pupil.pass_over(edit self, word: Animal) {
  if @stage(word) is not :untried { return }
  if @own.has(word) { @passed_until_own.push(word) } else { @passed.push(word) }
}

// Returns whether it was passed over, or would be if it weren't their own.
fn Pupil.forget(edit self, word: Animal) -> Bool {
  was_passed = @passed.has(word) or @passed_until_own.has(word)
  @passed.retain(it => it != word)
  @passed_until_own.retain(it => it != word)
  was_passed
}

fn Model.follow(edit self, step: Step, today: Int) {
  match step {
    :add(word) => if not @year.has(word) { @year.push(word) }
    :remove(word) => {
      @year.retain(it => it != word)
      for edit pupil in @pupils { _ = pupil.forget(word) }
    }
    :correct(was, now) => {
      at = @year.find(was) else return
      if @year.has(now) { return }
      @year[at] = now
      for edit pupil in @pupils {
        if pupil.forget(was) and not pupil.own.has(now) { pupil.pass_over(now) }
      }
    }
    :move_to_end(word) => @year.sort_by(it => it == word)
    :class_length(length) => @length = length
    :keep(places) => @places = places
    :own_length(who, length) => @pupils[Int(who)].length = length
    :start(who, first) => {
      start_at = @year.find(first) else return
      edit pupil = @pupils[Int(who)]
      for at, word in @year {
        was_passed = pupil.forget(word)
        if at < start_at and (was_passed or not pupil.own.has(word)) { pupil.pass_over(word) }
      }
    }
    :give(who, word) => {
      edit pupil = @pupils[Int(who)]
      if pupil.own.has(word) or pupil.stage(word) is :mastered { return }
      pupil.own.push(word)
      if pupil.forget(word) { pupil.pass_over(word) }
    }
    :take_back(who, word) => {
      edit pupil = @pupils[Int(who)]
      pupil.own.retain(it => it != word)
      if pupil.forget(word) { pupil.pass_over(word) }
    }
    :mark(who, missed) => @mark(who, missed, today)
    :master_all(who) => while not @list(@pupils[Int(who)]).is_empty() { @mark(who, none, today) }
    :restart => {}
    else => panic("that step isn't modeled")
  }
}

// ## Comparing it with the server

fn compare(tess: TestClient, oaks: Str, model: Model) {
  class = tess.send(Server.overview.of_class(oaks))
  for at, pupil in model.pupils {
    child = class.children[at]
    expect day_number(child.test_day) == pupil.test_day
    expect child.has_own_plan
      == (pupil.length is not none or not pupil.own.is_empty() or not pupil.passed.is_empty())

    entries = tess.send(Server.lists.this_week(child.id)).list.entries
    expect entries.map(entry => (tidy(entry.word.spelling), entry.reason))
      == model.list(pupil).map(((word, reason)) => (pupil.spelled(word), reason))
    expect tess.send(Server.plans.of_child(child.id)).passed_over.map(word => tidy(word))
      == model.year.filter(word => pupil.passed.has(word)).map(word => Text(word.name))

    (report, mine) = (tess.send(Server.reports.of_child(child.id)), model.words(pupil))
    tested = mine.filter(word => pupil.stage(word) is not :untried)
    expect report.words.map(word => (tidy(word.spelling), word.stage))
      == tested.map(word => (pupil.spelled(word), pupil.stage(word)))
    expect report.tally.untried == mine.size - tested.size
  }

  var tricky = List<(Text, Int, Int)>()
  for word in Animal.all {
    cards = model.pupils.filter(it => model.words(it).has(word)).map(it => it.cards[Int(word)])
    (misses, stuck) = (cards.sum(card => card.misses), cards.count(card => card.stage is :missed))
    spelled = if model.year.has(word) { Text(word.name) } else { word.name.upper_ascii() }
    if misses >= 2 and stuck > 0 { tricky.push((spelled, misses, stuck)) }
  }

  expect class.tricky_words
      .map(row => (tidy(row.spelling), row.times_missed, row.stuck.size))
      .sorted()
    == tricky.sorted()
}

// Drawn lists tend to be short. A shorter term is the start of one of these.
type Term = List<Step> where 12 <= it.size <= 50

test "plans match a plain model" (mias_start: Animal, term: Term) with scenarios {
  set_time_limit(5m)
  play_term([Step.start(mia, mias_start)] + term)
}

// A drawn term seldom has more checks than places, so this one begins with that.
test "kept places match a plain model" (places: Places, term: Term) with scenarios {
  set_time_limit(5m)
  var steps: List<Step> = [:add(:eel), :class_length(2), :keep(places)]
  for who in Who.all { steps.extend([:mark(who, none), :mark(who, none)]) }
  play_term(steps + term)
}

// A drawn term seldom corrects a passed-over word to an own one, so this tries each such order.
test "corrections among own words match a plain model" with scenarios {
  set_time_limit(5m)
  steps: [Step] = [:start(mia, :cat), :give(mia, each(Animal.ant, :eel)), :correct(:ant, :eel)]
  (first, second) = (each(0..3), each(1..3))
  order = [first, (first + second) % 3, (first + 2 * second) % 3]
  play_term(order.map(at => steps[at]) + [:take_back(mia, :eel), :take_back(mia, :ant)])
}

// The model knows nothing of forms, so the one that a word was saved in must make no difference.
test "words from the first release match a plain model" (form: Form, term: Term) with scenarios {
  set_time_limit(5m)
  play_term([Step.mark(mia, :bee), :start(leo, :cat)] + term, form)
}

fn play_term(steps: [Step], form: Form = :typed) {
  year: List<Animal> = [:ant, :bee, :cat, :dog]
  play(() => {
    (teacher, oaks) = tess_with_old_class(year.map(word => written(word.name, form)))
    for name in ["Mia", "Leo"] { _ = enroll(teacher, oaks, name) }
    var model = Model { year, length: 3 }
    for today, step in steps.filter(is_modeled) {
      tess = days_later(min(today, 1))
      take_step(tess, oaks, step)

      had_list = model.pupils.map(pupil => not model.list(pupil).is_empty())
      model.follow(step, today)
      for at in 0..2 {
        has_list = not model.list(model.pupils[at]).is_empty()
        if has_list and not had_list[at] { model.pupils[at].test_day = today + 7 }
      }

      compare(tess, oaks, model)
    }
  })
}
