// Reading a list aloud and ticking it, and then its result. The list's number is in the address, so
// if someone else marks it first, ticks that were meant for it can't land on the next one.
import locale
import router
import widgets/dialog
import ../../src/lists { Entry, Week }
import ./layout { BackLink, Shell }
import ./list_parts { ReasonBadge, day_text }
import ./test_result { TestResult }
import ./ticks { unsaved_ticks }

view TestScreen(id: Text, number: Int) at "/children/{id}/lists/{number}" in Shell {
  live week = await Server.lists.this_week(id)
  live past = await Server.lists.past(id)
  live marked = @past.first_where(list => list.number == number)
  live is_open =
    @marked is none and @week.list.number == number and not @week.list.entries.is_empty()
  live ticks = unsaved_ticks(id, number, if @is_open { @week.list } else { none })

  <title>"{@week.child_name}'s list {number}"</title>
  <div class="stack one-column">
    <BackLink href="/children/{id}">{@week.child_name}</BackLink>
    if @marked is some(marked) {
      if not @ticks.are_none
          and marked.marks.any(mark => mark.is_right != @ticks.has(mark.word.spelling)) {
        <p class="alert warning" role="alert" tabindex="-1" autofocus>
          "{marked.marked_by} marked this list first, so the ticks that you made here weren't saved."
        </p>
      }
      <TestResult child_id={id} list={marked}/>
    } else if @is_open {
      <Marking week={@week} ticks={@ticks}/>
    } else {
      <h1>"There's no list {number} yet."</h1>
    }
  </div>
}

view Marking(week: Week, ticks: unsaved_ticks) {
  live words = week.list.entries.map(entry => Text(entry.word.spelling))
  live right = @words.filter(word => ticks.has(word))
  live missed = @words.filter(word => not ticks.has(word))

  task guard_ticks {
    run while not ticks.are_none

    await router.ask_before_leaving("Leave without saving these ticks?")
  }

  action finish() {
    skip if running

    question = "Save {@right.size} out of {@words.size}?"
    if await dialog.confirm(question, warning(@missed), accept: "Save marks", decline: "Go back") {
      await ticks.save(week.list, @right)
    }
  }

  <hgroup>
    <h1>"List {week.list.number}"</h1>
    <p>
      "Keep the screen to yourself. Read each word aloud, and tick it if it's spelled correctly."
    </p>
  </hgroup>
  if week.timing is :practicing and week.list.number > 1 {
    <p class="alert">
      "This test isn't due until {day_text(week.test_day)}. Words stick best after a week's practice."
    </p>
  }
  <div class="paper">
    <ol>
      for entry in week.list.entries key entry.word.spelling {
        word = entry.word.spelling
        <TickRow entry={entry} is_right={ticks.has(word)} on.tick={ticks.set(word, value)}/>
      }
    </ol>
  </div>
  <div class="row">
    <p role="status">"{@right.size} of {@words.size} ticked"</p>
    <button class="primary end" disabled={finish.running} on.click={finish()}>
      "Finish the test"
    </button>
  </div>
}

fn warning(missed: [Text]) -> Text {
  if missed.is_empty() {
    return "Every word was right. Marks can't be changed afterward."
  }

  "To try again: {locale.list(missed)}. Marks can't be changed afterward."
}

view TickRow(entry: Entry, is_right: Bool, on.tick: Bool) {
  word = entry.word.spelling

  <li class="tick-row">
    <label>
      <span>
        <span class="spelling">{word}</span>
        <small>{entry.word.sentence}</small>
      </span>
      <span class="wide-only"><ReasonBadge reason={entry.reason}/></span>
      <input
        type="checkbox"
        aria-label="{word} is right"
        checked={is_right}
        on.change={on.tick(checked)}
      />
    </label>
  </li>
}
