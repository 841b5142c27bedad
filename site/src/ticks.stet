// The ticks of a test that hasn't been saved. The server can't tell which list they were made on,
// so this file keeps rule 6: once that list changes, they aren't saved until the person is told.
import calls { Seen }
import json { Json }
import storage
import ../../share/marking { list_has_changed }
import ../../share/typing
import ../../src/lists { Entry, OpenList }

data Ticks {
  ticked: List<Text> = [],
  latest_list: List<Entry> = [],  // the latest that this tab has heard of
  are_stale: Bool = false,        // Only `hear_of` sets this, and only `note_refusal` clears it.
}

Ticks is Json {
  ticked as "words"
  latest_list as "list"
}

// Undoing a change leaves the ticks stale, since other words may have been read out in between.
fn Ticks.hear_of(edit self, list: [Entry]) {
  if @latest_list != list { @are_stale = true }
  @latest_list = list
}

// A refusal tells the person of the change, so their next save goes through.
fn Ticks.note_refusal(edit self) { @are_stale = false }

// A tick stays on its word if the teacher only changes how that's written, such as its capitals.
fn is_same_word(a: Str, b: Str) -> Bool { typing.key(a) == typing.key(b) }

// `open` is this list of the child's while it's there to be ticked, and otherwise none.
pub helper unsaved_ticks(child_id: Text, number: Int, open: OpenList?) {
  // They're stored with the tab, since a phone may reload it in the middle of a test.
  live stored = storage.slot("ticks {child_id} {number}", Ticks {}, area: :session)
  pub live are_none = @stored.value.ticked.is_empty()

  task begin_afresh {
    run while open is not none

    if @are_none and open is some(list) { @stored.set(Ticks { latest_list: list.entries }) }
  }

  task notice_changes {
    restart on open

    if open is some(list) { @stored.change(ticks => ticks.hear_of(list.entries)) }
  }

  task forget_on_leaving {
    on_exit(() => @stored.set(Ticks {}))
    await sleep(forever)
  }

  pub fn has(word: Str) -> Bool { @stored.value.ticked.any(it => is_same_word(it, word)) }

  pub fn set(word: Str, is_right: Bool) {
    @stored.change(ticks => {
      ticks.ticked.retain(it => not is_same_word(it, word))
      if is_right { ticks.ticked.push(word) }
    })
  }

  // `shown` is the list that the person was asked about, which may have changed since.
  pub fn save(shown: OpenList, right: List<Text>) {
    if @stored.value.are_stale {
      @stored.change(ticks => ticks.note_refusal())
      fail calls.invalid(list_has_changed)
    }

    // allow(unchecked-edit): `are_stale` does that job, and outlasts a reload
    await Server.lists.mark(Seen.of(shown), right) catch e {
      // The server refuses a change that this tab has yet to hear of. The screen only gets the new
      // list after this, and mustn't take it for another change.
      if e.code == "changed_elsewhere" {
        latest = await Server.lists.this_week(child_id)
        @stored.change(ticks => {
          ticks.hear_of(latest.list.entries)
          ticks.note_refusal()
        })
      }

      fail e
    }
  }
}
