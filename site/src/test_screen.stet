// Reading a list aloud and ticking it, and then its result. The list's number is in the address, so
// if someone else marks it first, ticks that were meant for it can't land on the next one.
import calls { Seen }
import icons { Icon }
import json { Json }
import locale
import router
import storage
import widgets/dialog
import ../../share/marking { list_has_changed }
import ../../share/typing
import ../../src/lists { Entry, PastList, Week }
import ./layout { BackLink, Shell }
import ./list_parts { ReasonBadge, day_text, score }

data Ticks {
  words: List<Text> = [],
  list: List<Entry> = [],  // the latest that this tab has heard of

  // This is true from when the list changes until the person is told. Undoing the change doesn't
  // end it, since other words may have been read out in between.
  are_stale: Bool = false,
}

Ticks is Json

// A tick stays on its word if the teacher only changes how that's written, such as its capitals.
fn Ticks.has(self, word: Str) -> Bool { @words.any(it => typing.key(it) == typing.key(word)) }

fn Ticks.set(edit self, word: Str, is_right: Bool) {
  @words.retain(it => typing.key(it) != typing.key(word))
  if is_right { @words.push(word) }
}

view TestScreen(id: Text, number: Int) at "/children/{id}/lists/{number}" in Shell {
  live week = await Server.lists.this_week(id)
  live past = await Server.lists.past(id)

  // These are stored with the tab, since a phone may reload it in the middle of a test.
  live stored = storage.slot("ticks {id} {number}", Ticks {}, area: :session)
  live ticks = @stored.value

  task forget_ticks_on_leaving {
    on_exit(() => @stored.set(Ticks {}))
    await sleep(forever)
  }

  <title>"{@week.child_name}'s list {number}"</title>
  <div class="stack one-column">
    <BackLink href="/children/{id}">{@week.child_name}</BackLink>
    if @past.first_where(list => list.number == number) is some(marked) {
      if not @ticks.words.is_empty()
          and marked.marks.any(mark => mark.is_right != @ticks.has(mark.word.spelling)) {
        <p class="alert warning" role="alert" tabindex="-1" autofocus>
          "{marked.marked_by} marked this list first, so the ticks that you made here weren't saved."
        </p>
      }
      <Outcome child_id={id} list={marked}/>
    } else if @week.list.number == number and not @week.list.entries.is_empty() {
      <Marking week={@week} stored={@ticks} on.change={@stored.set(value)}/>
    } else {
      <h1>"There's no list {number} yet."</h1>
    }
  </div>
}

view Marking(week: Week, stored: Ticks, on.change: Ticks) {
  var ticks = if stored.words.is_empty() { Ticks { list: week.list.entries } } else { stored }
  live words = week.list.entries.map(entry => Text(entry.word.spelling))
  live right = @words.filter(word => @ticks.has(word))
  live missed = @words.filter(word => not @ticks.has(word))

  task store_ticks {
    restart on @ticks

    on.change(@ticks)
  }

  task notice_changes {
    restart on week.list

    if @ticks.list != week.list.entries {
      @ticks = Ticks { ..@ticks, list: week.list.entries, are_stale: true }
    }
  }

  task guard_ticks {
    run while not @ticks.words.is_empty()

    await router.ask_before_leaving("Leave without saving these ticks?")
  }

  action finish() {
    skip if running

    question = "Save {@right.size} out of {@words.size}?"
    if await dialog.confirm(question, warning(@missed), accept: "Save marks", decline: "Go back") {
      await save()
    }
  }

  // A refusal tells the person of the change, so their next save goes through.
  fn save() {
    if @ticks.are_stale {
      @ticks.are_stale = false
      fail calls.invalid(list_has_changed)
    }

    // allow(unchecked-edit): `are_stale` does that job, and outlasts a reload
    await Server.lists.mark(Seen.of(week.list), @right) catch e {
      if e.message == list_has_changed {
        // The screen only gets the new list after this, and mustn't take it for another change.
        latest = await Server.lists.this_week(week.list.child_id)
        @ticks = Ticks { ..@ticks, list: latest.list.entries, are_stale: false }
      }

      fail e
    }
  }

  <hgroup>
    <h1>"List {week.list.number}"</h1>
    <p>
      "Keep the screen to yourself. Read each word aloud, and tick it if it's spelled correctly."
    </p>
  </hgroup>
  if week.timing is :practicing and week.list.number > 1 {
    <p class="alert">
      "This test isn't due until {day_text(week.test_day)}. Words stick best after a week's practice."
    </p>
  }
  <div class="paper">
    <ol>
      for entry in week.list.entries key entry.word.spelling {
        word = entry.word.spelling
        <TickRow entry={entry} is_right={@ticks.has(word)} on.tick={@ticks.set(word, value)}/>
      }
    </ol>
  </div>
  <div class="row">
    <p role="status">"{@right.size} of {@words.size} ticked"</p>
    <button class="primary end" disabled={finish.running} on.click={finish()}>
      "Finish the test"
    </button>
  </div>
}

fn warning(missed: [Text]) -> Text {
  if missed.is_empty() {
    return "Every word was right. Marks can't be changed afterward."
  }

  "To try again: {locale.list(missed)}. Marks can't be changed afterward."
}

view TickRow(entry: Entry, is_right: Bool, on.tick: Bool) {
  word = entry.word.spelling

  <li class="tick-row">
    <label>
      <span>
        <span class="spelling">{word}</span>
        <small>{entry.word.sentence}</small>
      </span>
      <span class="wide-only"><ReasonBadge reason={entry.reason}/></span>
      <input
        type="checkbox"
        aria-label="{word} is right"
        checked={is_right}
        on.change={on.tick(checked)}
      />
    </label>
  </li>
}

view Outcome(child_id: Text, list: PastList) {
  <hgroup>
    <h1>"{score(list)} out of {list.marks.size}"</h1>
    <p>"List {list.number}, marked by {list.marked_by} on {day_text(list.marked_at)}"</p>
  </hgroup>
  <div class="paper">
    <ol>
      for mark in list.marks key mark.word.spelling {
        <li>
          <span class="spelling">{mark.word.spelling}</span>
          if not mark.is_right {
            <span class="badge missed"><Icon name={icons.rotate_ccw}/>"Missed"</span>
          } else if mark.reason is :check {
            <span class="badge mastered"><Icon name={icons.star}/>"Mastered"</span>
          } else {
            <span class="badge learned"><Icon name={icons.check}/>"Learned"</span>
          }
        </li>
      }
    </ol>
  </div>
  <div class="row">
    <a class="button primary end" href="/children/{child_id}">"See this week's list"</a>
  </div>
}
