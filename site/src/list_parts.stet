// The pieces that several screens draw a list with.
import locale
import ../../src/lists { OpenList, PastList, Reason, Timing }

table label_of(reason: Reason) -> Str {
  :missed => "Try again"
  :check  => "Check"
  :new    => "New"
}

pub view ReasonBadge(reason: Reason) {
  <span class="badge reason-{reason.name}">{label_of(reason)}</span>
}

pub view ListPaper(list: OpenList) {
  <div class="paper">
    <h2>"List {list.number}"</h2>
    <ol>
      for entry in list.entries key entry.word.spelling {
        <li>
          <span class="spelling">{entry.word.spelling}</span> <ReasonBadge reason={entry.reason}/>
        </li>
      }
    </ol>
  </div>
}

pub view TimingStatus(timing: Timing, test_day: Moment) {
  match timing {
    :practicing => <span class="status">"Test on {day_text(test_day)}"</span>
    :due => <span class="status success">"Ready to test"</span>
    :overdue => <span class="status warning">"Was due {day_text(test_day)}"</span>
    :idle => <span class="status">"No words to test"</span>
  }
}

pub fn day_text(at: Moment) -> Text {
  "{locale.moment_date(at, :short_weekday)}, {locale.moment_date(at, :month_and_day)}"
}

pub fn score(list: PastList) -> Int { list.marks.count(mark => mark.is_right) }
