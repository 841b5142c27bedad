// The words that keep coming back in a class, and who is still stuck on each.
import fields
import extra/data_table { Query }
import ../../src/overview { StuckChild, TrickyWord }

data WordRow { spelling: Text, times_missed: Int }

WordRow is fields.Fields

const page_size = 10

pub view TrickyWords(words: List<TrickyWord>) {
  var query = Query { page_size }
  live rows =
    words.map(word => WordRow { spelling: word.spelling, times_missed: word.times_missed })

  live columns = [
    data_table.column("spelling", "Word"),
    data_table.column("stuck", "Still coming back for", sortable: false, has_data: false),
    data_table.column("times_missed", "Misses in the class", numeric: true),
  ]
  live table = data_table.table(
    @rows,
    row => row.spelling,
    @columns,
    @query,
    default_sort: "-times_missed",
    on.query: @query = value,
  )

  <div class="card stack tricky">
    <hgroup>
      <h2>"Words that keep coming back"</h2>
      <p>"Missed more than once in this class, and someone has yet to get them right."</p>
    </hgroup>
    <data_table.Table
      table={@table}
      label="Words that keep coming back"
      empty="None at the moment."
    >
      view cell(row, field) {
        word = words.first_where(it => it.spelling == row.spelling) else return
        match field {
          "spelling" => <strong class="spelling">{word.spelling}</strong>
          "stuck" => <StuckChildren stuck={word.stuck}/>
          else => "{word.times_missed}"
        }
      }
    </data_table.Table>
    if words.size > page_size { <data_table.Footer table={@table}/> }
  </div>
}

view StuckChildren(stuck: List<StuckChild>) {
  <ul class="chips">
    for child in stuck.sorted_by(it => -it.times_missed) {
      <li class="missed">
        {child.name}
        if child.times_missed > 1 { <strong>" ×{child.times_missed}"</strong> }
      </li>
    }
  </ul>
}
