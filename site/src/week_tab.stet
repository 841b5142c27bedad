// The list that a child is working on.
import icons { Icon }
import ../../src/lists { Reason, Week }
import ./list_parts { ListPaper, ReasonBadge, TimingStatus }

pub view WeekTab(week: Week) {
  list = week.list

  if list.entries.is_empty() {
    <p class="empty">
      "{week.child_name} has no words left to learn. A list will appear when the teacher adds some."
    </p>
    return
  }

  <div class="with-aside">
    <ListPaper list={list}/>
    <aside class="stack">
      <div class="card stack next-step">
        <TimingStatus timing={week.timing} test_day={week.test_day}/>
        <p>
          "Find a pencil and paper. You read each word aloud, and {week.child_name} writes it down."
        </p>
        <a class="button primary" href="/children/{list.child_id}/lists/{list.number}">
          <Icon name={icons.speech}/>"Start the test"
        </a>
        <div class="row ways-to-practice">
          <a class="button" href="/children/{list.child_id}/practice">
            <Icon name={icons.pencil}/>"Practice"
          </a>
          <a class="button" href="/children/{list.child_id}/worksheet">
            <Icon name={icons.printer}/>"Worksheet"
          </a>
        </div>
      </div>
      <Explanation week={week}/>
    </aside>
  </div>
}

table why(reason: Reason) -> Str {
  :missed => "missed last time"
  :check  => "learned earlier"
  :new    => "not yet tried"
}

view Explanation(week: Week) {
  <div class="card stack explanation">
    <h2>"Why these words?"</h2>
    for reason in Reason.all key reason {
      count = week.list.entries.count(entry => entry.reason == reason)
      if count == 0 { continue }
      <div class="row">
        <p>"{count.with_noun("word", "words")} {why(reason)}"</p>
        <span class="end"><ReasonBadge reason={reason}/></span>
      </div>
    }
  </div>
}
