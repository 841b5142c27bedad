// A list that has been marked.
import icons { Icon }
import ../../src/lists { PastList }
import ./list_parts { day_text, score }

pub view TestResult(child_id: Text, list: PastList) {
  <hgroup>
    <h1>"{score(list)} out of {list.marks.size}"</h1>
    <p>"List {list.number}, marked by {list.marked_by} on {day_text(list.marked_at)}"</p>
  </hgroup>
  <div class="paper">
    <ol>
      for mark in list.marks key mark.word.spelling {
        <li>
          <span class="spelling">{mark.word.spelling}</span>
          if not mark.is_right {
            <span class="badge missed"><Icon name={icons.rotate_ccw}/>"Missed"</span>
          } else if mark.reason is :check {
            <span class="badge mastered"><Icon name={icons.star}/>"Mastered"</span>
          } else {
            <span class="badge learned"><Icon name={icons.check}/>"Learned"</span>
          }
        </li>
      }
    </ol>
  </div>
  <div class="row">
    <a class="button primary end" href="/children/{child_id}">"See this week's list"</a>
  </div>
}
