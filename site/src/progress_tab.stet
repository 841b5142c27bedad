// A child's year so far.
import ../../src/lists { PastList }
import ../../src/reports { ChildReport, Stage, Tally, WordReport }
import ./list_parts { score }

pub view ProgressTab(child_id: Text, report: ChildReport, past: List<PastList>) {
  tally = report.tally

  <div class="card stack">
    <dl class="stats">
      <Figure stage={:mastered} count={tally.mastered}/>
      <Figure stage={:learned} count={tally.learned}/>
      <Figure stage={:missed} count={tally.missed}/>
      <Figure stage={:untried} count={tally.untried}/>
    </dl>
    <TallyBar tally={tally}/>
  </div>
  if past.is_empty() {
    <p class="empty">"Scores and words will show here once the first list is marked."</p>
    return
  }

  <ScoreChart child_id={child_id} past={past}/>
  <WordsAt stage={:missed} words={report.words}/>
  <WordsAt stage={:learned} words={report.words}/>
  <WordsAt stage={:mastered} words={report.words}/>
}

table title_of(stage: Stage) -> Str {
  :mastered => "Mastered"
  :learned  => "Learned"
  :missed   => "To try again"
  :untried  => "Still to come"
}

table meaning_of(stage: Stage) -> Str {
  :mastered => "Right again at the check"
  :learned  => "Waiting for a check"
  :missed   => "Missed last time"
  :untried  => "Not tested yet"
}

view Figure(stage: Stage, count: Int) {
  <div>
    <dt><span class="swatch {stage.name}"></span>{title_of(stage)}</dt>
    <dd>"{count}"</dd>
    <dd>{meaning_of(stage)}</dd>
  </div>
}

pub view TallyBar(tally: Tally) {
  <div
    class="tally-bar"
    role="img"
    aria-label="{tally.mastered} mastered, {tally.learned} learned, {tally.missed} to try again, {tally.untried} to come"
  >
    <span class="mastered" style.flex-grow="{tally.mastered}"></span>
    <span class="learned" style.flex-grow="{tally.learned}"></span>
    <span class="missed" style.flex-grow="{tally.missed}"></span>
    <span class="untried" style.flex-grow="{tally.untried}"></span>
  </div>
}

// Each list is a tower with a brick for each word, which a young child can read too.
view ScoreChart(child_id: Text, past: List<PastList>) {
  <div class="card stack">
    <h2>"Words right, list by list"</h2>
    <div class="towers">
      for list in past {
        right = score(list)
        <a
          href="/children/{child_id}/lists/{list.number}"
          aria-label="List {list.number}: {right} out of {list.marks.size}"
        >
          <strong>"{right}/{list.marks.size}"</strong>
          for height in reverse 0..list.marks.size {
            <span class="brick" class.right={height < right}></span>
          }
          <small class="muted">"List {list.number}"</small>
        </a>
      }
    </div>
  </div>
}

view WordsAt(stage: Stage, words: List<WordReport>) {
  shown = words.filter(word => word.stage == stage)

  if shown.is_empty() { return }

  <div class="stack word-pile">
    <h2>{title_of(stage)}</h2>
    <ul class="chips">
      for word in shown {
        <li class={stage.name}>
          <span class="spelling">{word.spelling}</span>
          if stage is :missed and word.times_missed > 1 {
            <small>" · missed {word.times_missed} times"</small>
          }
        </li>
      }
    </ul>
  </div>
}
