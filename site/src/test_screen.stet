// Reading a list aloud and ticking it, and then its result. The list's number is in the address, so
// if someone else marks it first, ticks that were meant for it can't land on the next one.
import calls
import icons { Icon }
import json { Json }
import locale
import router
import storage
import widgets/dialog
import ../../src/lists { Entry, PastList, Week }
import ./layout { BackLink, Shell }
import ./list_parts { ReasonBadge, day_text, score }

data Tick { word: Text, is_right: Bool }
data Ticks { words: List<Text> = [] }

Ticks is Json

view TestScreen(id: Text, number: Int) at "/children/{id}/lists/{number}" in Shell {
  live week = await Server.lists.this_week(id)
  live past = await Server.lists.past(id)

  // These are stored with the tab, since a phone may reload it in the middle of a test.
  live ticks = storage.slot("ticks {id} {number}", Ticks {}, area: :session)
  live ticked = @ticks.value.words

  task forget_ticks_on_leaving {
    on_exit(() => @ticks.set(Ticks {}))
    await sleep(forever)
  }

  fn keep(tick: Tick) {
    @ticks.change(it => {
      if tick.is_right {
        it.words.push(tick.word)
      } else {
        it.words.retain(word => word != tick.word)
      }
    })
  }

  <title>"{@week.child_name}'s list {number}"</title>
  <div class="stack one-column">
    <BackLink href="/children/{id}">{@week.child_name}</BackLink>
    if @past.first_where(list => list.number == number) is some(marked) {
      if not @ticked.is_empty()
          and marked.marks.any(mark => mark.is_right != @ticked.has(mark.word.spelling)) {
        <p class="alert warning" role="alert" tabindex="-1" autofocus>
          "{marked.marked_by} marked this list first, so the ticks that you made here weren't saved."
        </p>
      }
      <Outcome child_id={id} list={marked}/>
    } else if @week.list.number == number and not @week.list.entries.is_empty() {
      <Marking week={@week} ticked={@ticked} on.tick={keep(value)}/>
    } else {
      <h1>"There's no list {number} yet."</h1>
    }
  </div>
}

view Marking(week: Week, ticked: List<Text>, on.tick: Tick) {
  live decision = calls.deciding_on(week.list)
  live words = week.list.entries.map(entry => Text(entry.word.spelling))
  live right = @words.filter(word => ticked.has(word))
  live missed = @words.filter(word => not ticked.has(word))

  task guard_ticks {
    run while not ticked.is_empty()

    await router.ask_before_leaving("Leave without saving these ticks?")
  }

  action finish() {
    skip if running

    question = "Save {@right.size} out of {@words.size}?"
    if await dialog.confirm(question, warning(@missed), accept: "Save marks", decline: "Go back") {
      await Server.lists.mark(@decision.seen, @right)
    }
  }

  <hgroup>
    <h1>"List {week.list.number}"</h1>
    <p>
      "Keep the screen to yourself. Read each word aloud, and tick it if it's spelled correctly."
    </p>
  </hgroup>
  if week.timing is :practicing and week.list.number > 1 {
    <p class="alert">
      "This test isn't due until {day_text(week.test_day)}. Words stick best after a week's practice."
    </p>
  }
  <div class="paper">
    <ol>
      for entry in week.list.entries key entry.word.spelling {
        <TickRow entry={entry} ticked={ticked} on.tick={on.tick(value)}/>
      }
    </ol>
  </div>
  <div class="row">
    <p role="status">"{@right.size} of {@words.size} ticked"</p>
    <button class="primary end" disabled={finish.running} on.click={finish()}>
      "Finish the test"
    </button>
  </div>
}

fn warning(missed: [Text]) -> Text {
  if missed.is_empty() {
    return "Every word was right. Marks can't be changed afterward."
  }

  "To try again: {locale.list(missed)}. Marks can't be changed afterward."
}

view TickRow(entry: Entry, ticked: List<Text>, on.tick: Tick) {
  word = entry.word.spelling

  <li class="tick-row">
    <label>
      <span>
        <span class="spelling">{word}</span>
        <small>{entry.word.sentence}</small>
      </span>
      <span class="wide-only"><ReasonBadge reason={entry.reason}/></span>
      <input
        type="checkbox"
        aria-label="{word} is right"
        checked={ticked.has(word)}
        on.change={on.tick(Tick { word, is_right: checked })}
      />
    </label>
  </li>
}

view Outcome(child_id: Text, list: PastList) {
  <hgroup>
    <h1>"{score(list)} out of {list.marks.size}"</h1>
    <p>"List {list.number}, marked by {list.marked_by} on {day_text(list.marked_at)}"</p>
  </hgroup>
  <div class="paper">
    <ol>
      for mark in list.marks key mark.word.spelling {
        <li>
          <span class="spelling">{mark.word.spelling}</span>
          if not mark.is_right {
            <span class="badge missed"><Icon name={icons.rotate_ccw}/>"Missed"</span>
          } else if mark.reason is :check {
            <span class="badge mastered"><Icon name={icons.star}/>"Mastered"</span>
          } else {
            <span class="badge learned"><Icon name={icons.check}/>"Learned"</span>
          }
        </li>
      }
    </ol>
  </div>
  <div class="row">
    <a class="button primary end" href="/children/{child_id}">"See this week's list"</a>
  </div>
}
