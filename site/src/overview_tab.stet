// The teacher's view of how a class is getting on.
import fields
import extra/data_table
import ../../src/overview { ChildSummary, Overview }
import ./list_parts { TimingStatus }
import ./progress_tab { TallyBar }
import ./tricky_words { TrickyWords }

pub view OverviewTab(class_id: Text, report: Overview) {
  if report.children.is_empty() {
    <div class="empty">
      <p>"Once there are children in this class, you'll see their progress here."</p>
      <a class="button" href="/classes/{class_id}?tab=families">"Add the children"</a>
    </div>
    return
  }

  <dl class="stats">
    <div><dt>"Children"</dt><dd>"{report.children.size}"</dd></div>
    <div><dt>"Lists marked"</dt><dd>"{report.children.sum(child => child.lists_marked)}"</dd></div>
    <div>
      <dt>"Tests overdue"</dt><dd>"{report.children.count(child => child.timing is :overdue)}"</dd>
    </div>
    <div><dt>"Words coming back"</dt><dd>"{report.tricky_words.size}"</dd></div>
  </dl>
  <TrickyWords words={report.tricky_words}/>
  <ChildTable summaries={report.children}/>
}

// These are what the columns sort by.
data ChildRow { id: Text, name: Text, known: Int, missed: Int, percent: Int, test_day: Moment }

ChildRow is fields.Fields

fn row_for(child: ChildSummary) -> ChildRow {
  ChildRow {
    id: child.id,
    name: child.name,
    known: child.tally.mastered + child.tally.learned,
    missed: child.tally.missed,
    percent: child.last_score.map(score => 100 * score.right / score.out_of) else -1,
    test_day: child.test_day,
  }
}

view ChildTable(summaries: List<ChildSummary>) {
  live rows = summaries.map(row_for)
  live columns = [
    data_table.column("name", "Child"),
    data_table.column("known", "Mastered or learned"),
    data_table.column("missed", "To try again", numeric: true),
    data_table.column("percent", "Last score", numeric: true),
    data_table.column("test_day", "Next test"),
  ]
  live table = data_table.table(@rows, row => row.id, @columns, default_sort: "name")

  <div class="card stack each-child">
    <h2>"Each child"</h2>
    <data_table.Table table={@table} label="Each child">
      view cell(row, field) {
        child = summaries.first_where(it => it.id == row.id) else return
        match field {
          "name" => {
            <a href="/children/{child.id}">{child.name}</a>
            if child.has_own_plan { " " <span class="badge">"Own plan"</span> }
          }
          "known" => <div class="known">
            <span>"{row.known}"</span><TallyBar tally={child.tally}/>
          </div>
          "missed" => "{row.missed}"
          "percent" => "{child.last_score.map(score => "{score.right}/{score.out_of}") else "–"}"
          else => <TimingStatus timing={child.timing} test_day={child.test_day}/>
        }
      }
    </data_table.Table>
    if @rows.size > data_table.Query {}.page_size { <data_table.Footer table={@table}/> }
  </div>
}
