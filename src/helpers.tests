// Every helper that tests share is here, apart from `play` in main.tests and the drawn steps in
// steps.tests. Any other is private to its file.
//
// `Server.FILE.NAME(…)` makes the call that the page would. A client's `send` sends it and returns
// the result, or fails as it would on the page. `post_call` returns the whole reply.
import calls { Edit, Seen }
import tasks
import test_tabs { BrowserTab }
import time
import server/http
import server/saved_state
import server/scenarios {
  Call, Checkpoint, Reply, TestClient, anonymous, as_user, becomes_true, checkpoint, kill,
  last_as_reply, main_host, move_clock, start,
}
import ../share/joining { anyone_may_join }
import ./account
import ./children
import ./classes
import ./lists { Entry, OpenList }
import ./parents
import ./people
import ./plans
import ./progress { Reason }
import ./reset
import ./roles { Role }
import ./spelling { Spelling, Word }
import ./state { KeptPlaces, ListLength, Settings, YearWords, database }
import ./words

// ## People

// The settings in `play` add an admin, who is `signed_in("admin")`.
pub fn signed_in(name: Str) -> TestClient {
  signing_in = Server.account.sign_in("{name}@example.com", "a-password")
  as_user(name).with_login(anonymous().post_call(signing_in))
}

// Returns someone whom the admin has invited, and their account's id.
pub fn invited(name: Str, role: Role = :parent) -> (TestClient, Text) {
  (admin, since) = (signed_in("admin"), checkpoint())
  admin.send(Server.people.invite(name, "{name}@example.com", role))
  anonymous().send(Server.reset.set_password(mailed_code(name, since), "a-password"))
  (signed_in(name), id_of(admin, name))
}

pub fn id_of(staff: TestClient, name: Str) -> Text {
  everyone = staff.send(Server.people.list())
  copy (everyone.first_where(it => it.email == "{name}@example.com") else panic("not listed")).id
}

pub fn joined(name: Str) -> TestClient {
  if not anyone_may_join { return invited(name).0 }
  since = checkpoint()
  _ = post_join(name, none)
  as_user(name).with_login(post_join(name, mailed_code(name, since)))
}

pub fn post_join(name: Str, code: Text?) -> Reply {
  anonymous().post_call(Server.account.join(name, "{name}@example.com", "a-password", code))
}

// Returns the code in the newest mail to them, which starts with that or with a link that ends in
// it.
pub fn mailed_code(name: Str, since: Checkpoint) -> Text {
  to_them: Text = "MAIL {name.lower_ascii()}@example.com"
  expect becomes_true(20s, () => not since.outgoing_calls(to_them).is_empty())
  line = copy last_as_reply(since.outgoing_calls(to_them)).body.lines()[0]
  Text(line.cut('#').1 else line)
}

pub fn sign_in_by_form(tab: BrowserTab, name: Str, password: Str) {
  tab.type("Email", "{name}@example.com")
  tab.type("Password", password)
  tab.click("Sign in")
}

// ## A class

pub const oaks_settings = Settings { name: "Oaks", list_length: 3, check_gap: 2 }

// Returns a teacher, and the id of a class of hers that has these words.
pub fn tess_with_class(text: Str) -> (TestClient, Text) {
  (tess, _) = invited("tess", :teacher)
  class_id = tess.send(Server.classes.add(oaks_settings))
  if not text.is_empty() { _ = tess.send(Server.words.add(class_id, text)) }
  (tess, class_id)
}

// Returns the new child's id.
pub fn enroll(teacher: TestClient, class_id: Str, name: Str) -> Text {
  teacher.send(Server.children.add(class_id, name))
  newest = teacher.send(Server.children.families(class_id)).last() else panic("just added")
  copy newest.child.id
}

// Returns a parent whom the teacher has invited, and who has followed the link in their mail.
pub fn parent_of(teacher: TestClient, child_id: Str, name: Str) -> TestClient {
  since = checkpoint()
  teacher.send(Server.parents.add(child_id, name, "{name}@example.com"))
  anonymous().send(Server.reset.set_password(mailed_code(name, since), "a-password"))
  signed_in(name)
}

// Tess teaches the Oaks, whose lists have three words. Ann's daughter Mia is one of them.
pub data School { tess: TestClient, ann: TestClient, oaks: Text, mia: Text }

pub fn school(year: Str = "ant\nbee: The bee buzzed.\ncat, dog, eel, fox, gnu, hen") -> School {
  (tess, oaks) = tess_with_class(year)
  mia = enroll(tess, oaks, "Mia")
  School { ann: parent_of(tess, mia, "ann"), tess, oaks, mia }
}

// ## A class from the first release

// Returns a teacher, and the id of a class of hers whose words were saved just like this.
pub fn tess_with_old_class(spellings: [Spelling]) -> (TestClient, Text) {
  (tess, oaks) = tess_with_class("")
  year = YearWords { in_order: spellings.map(text => Word { spelling: text }) }
  kill()
  main_host().run_function(() => {
    with saved_state.Store = database.open_in("data", state.store_options) {
      http.as_staff(Role.admin.rank(), admin => {
        database.change(admin, (db, _) => db.words.put(oaks, year))
      })
    }
  })

  start([])
  (tess, oaks)
}

pub table Form | hidden: Str {
  typed        | ""
  soft_hyphen  | "\u{ad}"
  zero_width   | "\u{200b}"
}

pub fn written(name: Str, form: Form) -> Spelling {
  Spelling.of("{name[..1]}{form.hidden}{name[1..]}") else panic("that's a word")
}

// ## Lists

// This isn't taken from share/marking.stet, so that the tests notice if its words change.
pub const list_changed_message = "The teacher has just changed this list. Check it, and save again."

pub fn seen_list(reader: TestClient, child_id: Str) -> Seen<OpenList> {
  Seen.of(reader.send(Server.lists.this_week(child_id)).list)
}

pub fn listed_words(reader: TestClient, child_id: Str) -> List<Text> {
  seen_list(reader, child_id).value.entries.map(entry => Text(entry.word.spelling))
}

pub fn mark_week(marker: TestClient, child_id: Str, missed: [Text]) {
  right = listed_words(marker, child_id).filter(word => not missed.has(word))
  marker.send(Server.lists.mark(seen_list(marker, child_id), right))
}

// A missed word has a "!" after it, and a check has a "?".
pub fn signed(entries: [Entry]) -> Text {
  entries.map(entry => "{entry.word.spelling}{sign(entry.reason)}").join(" ")
}

table sign(reason: Reason) -> Str {
  :missed => "!"
  :check  => "?"
  :new    => ""
}

// ## A teacher's changes

pub fn respell(tess: TestClient, oaks: Str, word: Word, text: Str) {
  typed = Word { spelling: spelling.Spelling.of(text) else panic("that's a word") }
  _ = tess.send(Server.words.update(oaks, word.spelling, Edit.of(word, typed)))
}

pub fn change_settings(teacher: TestClient, class_id: Str, change: fn(edit Settings)) {
  saved = teacher.send(Server.classes.one(class_id)).settings
  var changed = copy saved
  change(edit changed)
  _ = teacher.send(Server.classes.update(class_id, Edit.of(saved, changed)))
}

pub fn keep_places(teacher: TestClient, class_id: Str, kept_places: KeptPlaces) {
  change_settings(teacher, class_id, it => it.kept_places = kept_places)
}

pub fn give_length(teacher: TestClient, child_id: Str, length: ListLength?) {
  saved = teacher.send(Server.plans.of_child(child_id)).own_length
  _ = teacher.send(Server.plans.set_length(child_id, Edit.of(saved, length)))
}

pub fn give_words(teacher: TestClient, child_id: Str, text: Str) {
  _ = teacher.send(Server.plans.add_words(child_id, text))
}

// ## Time

// Returns Tess, who signs in again since her session may have ended.
pub fn days_later(days: Int) -> TestClient {
  move_clock(24h * days)
  signed_in("tess")
}

// Days are counted from the scene's first, which is Monday, March 1.
pub fn day_number(moment: Moment) -> Int {
  first_day = time.parse("2027-03-01T00:00:00Z") else panic("that's a time")
  (moment - first_day).ms().floor_div(24h.ms())
}

// Sends the calls side by side, and tries many orders of the server's work. The one at `first` sets
// off at once, and the others follow in turn, each `gap` after the last.
pub fn race(saves: [Call], first: Int, gap: Duration) -> List<Reply> {
  simulate(only: [], () => {
    tasks.map_index(saves.size, i => {
      scenarios.wait(gap * (i - first).floor_mod(saves.size))
      saves[i].send()
    })
  })
}
