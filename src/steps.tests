// What a drawn test can do to a class, and how each step is sent to the server. A test that only
// wants some kinds of step skips the others. A `where` on `Step` would do that too, but then a step
// that names a word is seldom drawn.
import calls { Edit }
import server/scenarios { TestClient, kill, start }
import ../share/typing { tidy }
import ./children
import ./helpers {
  change_settings, enroll, give_length, give_words, keep_places, listed_words, mark_week,
  oaks_settings, respell,
}
import ./parents
import ./plans
import ./state { Settings }
import ./words

pub type Animal = ant | bee | cat | dog | eel
pub type Who = first_child | newest_child
pub type Length = Int where 1 <= it <= 4
pub type Places = Int where 0 <= it <= 3

pub type Step =
  // The class's words
  | add(Animal)
  | remove(Animal)
  | correct(Animal, Animal)
  | capitalize(Animal)
  | move_to_end(Animal)
  // Its settings
  | class_length(Length)
  | keep(Places)
  | switch_settings  // between the usual ones and extreme ones
  // Its children
  | add_child
  | edit_family
  // A child's plan. Their own word is in capitals, to tell it from the class's.
  | own_length(Who, Length?)
  | start(Who, Animal)
  | give(Who, Animal)
  | take_back(Who, Animal)
  // A child's lists
  | mark(Who, missed: Animal?)
  | miss_all(Who)
  | master_all(Who)
  // The server
  | restart

const extreme_settings = Settings {
  ..oaks_settings,
  list_length: 1,
  check_gap: 12,
  kept_places: 15,
}

// A step that names a word which the class doesn't have, or a list that isn't there, does nothing.
pub fn take_step(tess: TestClient, oaks: Str, step: Step) {
  year = Map.of(tess.send(Server.words.list(oaks)), word => (name_of(word.spelling), word))
  ids = tess.send(Server.children.families(oaks)).map(family => copy family.child.id)
  match step {
    :add(word) => _ = tess.send(Server.words.add(oaks, word.name))
    :remove(word) =>
      tess.send(Server.words.remove(oaks, [year.get(word.name)?.spelling else word.name]))
    :correct(was, now) => if year.get(was.name) is some(saved) and not year.has(now.name) {
      respell(tess, oaks, saved, now.name)
    }
    :capitalize(word) => if year.get(word.name) is some(saved) {
      respell(tess, oaks, saved, word.name.upper_ascii())
    }
    :move_to_end(word) => if year.get(word.name) is some(saved) {
      tess.send(Server.words.move(oaks, saved.spelling, none))
    }
    :class_length(length) => change_settings(tess, oaks, it => it.list_length = length)
    :keep(places) => keep_places(tess, oaks, places)
    :switch_settings => change_settings(tess, oaks, it => {
      it = if it == extreme_settings { oaks_settings } else { extreme_settings }
    })
    :add_child => _ = enroll(tess, oaks, "Child {ids.size}")
    :edit_family => edit_family(tess, oaks, ids[0])
    :own_length(who, length) => give_length(tess, who.among(ids), length)
    :start(who, first) => if year.get(first.name) is some(saved) {
      tess.send(Server.plans.start_at(who.among(ids), saved.spelling))
    }
    :give(who, word) => give_words(tess, who.among(ids), word.name.upper_ascii())
    :take_back(who, word) =>
      tess.send(Server.plans.remove_word(who.among(ids), word.name.upper_ascii()))
    :mark(who, missed) => _ = mark_any_list(tess, who.among(ids), word => word == missed?.name)
    :miss_all(who) => _ = mark_any_list(tess, who.among(ids), _ => true)
    :master_all(who) => while mark_any_list(tess, who.among(ids), _ => false) {}
    :restart => {
      kill()
      start([])
    }
  }
}

// The animal's name, whichever form the word was saved in.
fn name_of(spelling: Str) -> Text { tidy(spelling).lower_ascii() }

fn Who.among(self, ids: [Text]) -> Text {
  ids[if self is :first_child { 0 } else { ids.size - 1 }]
}

// Gives the first child a parent, takes them away again, and renames the child.
fn edit_family(tess: TestClient, oaks: Str, child_id: Str) {
  tess.send(Server.parents.add(child_id, "tess", "tess@example.com"))
  family = copy tess.send(Server.children.families(oaks))[0]
  added = family.parents.last() else panic("she was just added")
  tess.send(Server.parents.remove(child_id, added.id))
  _ = tess.send(Server.children.rename(child_id, Edit.of(family.child.name, "Mia")))
}

// Returns false if they have no list.
fn mark_any_list(tess: TestClient, child_id: Str, is_missed: fn(Str) -> Bool) -> Bool {
  listed = listed_words(tess, child_id)
  if listed.is_empty() { return false }
  mark_week(tess, child_id, missed: listed.filter(word => is_missed(name_of(word))))
  true
}
