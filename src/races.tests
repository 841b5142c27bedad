// This runs the real mutation on the real store, from several cores. It has no server, so it's
// short enough to be run in many more orders than the scenes in lists.tests are.
import calls { Seen }
import cores
import system { FakeDisk }
import server/backend
import server/http
import server/private_rows { Private }
import server/saved_state
import ./choosing { Entry }
import ./lists { OpenList }
import ./roles { Role }
import ./spelling { Word }
import ./state { Child, Class, Settings, YearWords, database }

with Fs, Disk, FileInfo, FileControl = FakeDisk.new()

const parents: List<Text> = ["ann", "bo", "cy"]

const words: List<Word> = [
  Word { spelling: "ant" },
  Word { spelling: "bee" },
  Word { spelling: "cat" },
]

test "of three parents who mark together, one is saved and the others are told who" {
  with saved_state.Store = database.open_in("data", state.store_options) {
    add_mia()
    refusals = simulate(only: [], () => cores.map([0, 1, 2], parent => mark_first_list(parent)))

    winner = refusals.find_where(refusal => refusal is none) else panic("nobody marked it")
    told: Text = "{parents[winner]} has already marked this list, so these ticks weren't saved."
    expect refusals.count(refusal => refusal == told) == 2
    saved = lists.past(backend.fake_user("ann"), database.state(), "mia")
    expect saved.size == 1 and saved[0].marked_by == parents[winner]
    expect saved[0].marks.map(mark => mark.is_right) == List.filled_by(3, i => i == winner)
  }
}

fn add_mia() {
  http.as_staff(Role.admin.rank(), admin => database.change(admin, (db, tx) => {
    settings = Settings { name: "Oaks", list_length: 3 }
    mia = Child { name: "Mia", parent_ids: parents, added_at: tx.now }
    db.classes.insert("oaks", Class { teacher_id: "tess", settings })
    db.words.insert("oaks", YearWords { in_order: words })
    db.children.insert("mia", Private("oaks", mia))
    for id in parents {
      db.names.insert(id, state.UserName.of(id) else panic("that's a name"))
    }
  }))
}

// Each parent ticks a different word. Returns why they were refused, if they were.
fn mark_first_list(parent: Int) -> Text? {
  user = backend.fake_user(parents[parent])
  entries = words.map(word => Entry { word, reason: :new })
  seen = Seen.of(OpenList { child_id: "mia", number: 1, entries })
  database.change(user, (db, tx) => {
    saved_state.act_as(edit tx, user.id)
    lists.mark(user, edit db, edit tx, seen, [words[parent].spelling])
  }) catch calls.CallError(refusal) {
    return refusal.message
  }

  none
}
