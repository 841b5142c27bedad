// A child's marked lists, newest first.
import locale
import ../../src/lists { PastList }
import ./list_parts { day_text, score }

pub view HistoryTab(child_id: Text, past: List<PastList>) {
  if past.is_empty() { <p class="empty">"No list has been marked yet."</p> }
  <ul class="list">
    for list in past.reversed() {
      missed = list.marks.filter(mark => not mark.is_right).map(mark => Text(mark.word.spelling))
      <li>
        <div>
          <a href="/children/{child_id}/lists/{list.number}">
            "List {list.number} · {day_text(list.marked_at)}"
          </a>
          <small>
            if missed.is_empty() { "Every word was right" } else { "Missed {locale.list(missed)}" }
          </small>
        </div>
        <strong>"{score(list)} out of {list.marks.size}"</strong>
      </li>
    }
  </ul>
}
