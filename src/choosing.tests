import ./helpers { signed }
import ./progress { Mark }

fn words_from(text: Str) -> List<Word> {
  text.words()
    .list()
    .map(typed => Word { spelling: spelling.Spelling.of(Text(typed)) else panic("short") })
}

// Plays a year, in which the child misses the given words in each week, and returns each week's
// list and the one that follows. A missed word has a "!" after it, and a check has a "?".
fn year(
  text: Str,
  length: Size,
  check_gap: Size,
  missed: [Str],
  kept_places: Size = 0,
) -> List<Text> {
  var so_far = Progress(), lists = List<Text>()
  for week in 0..=missed.size {
    list = next_list(words_from(text), so_far, length, check_gap, kept_places)
    lists.push(signed(list))
    wrong = words_from(missed.get(week) else "")
    so_far.add_list(marked(list, word => not wrong.has(word)))
  }

  lists
}

fn marked(list: [Entry], is_right: fn(Word) -> Bool) -> List<Mark> {
  list.map(entry => Mark { word: entry.word, reason: entry.reason, is_right: is_right(entry.word) })
}

test "missed words come first, then checks that are due, then new words" {
  expect year("a b c d e f g h", length: 4, check_gap: 2, missed: ["a c", "e"])
    == ["a b c d", "a! c! e f", "e! b? d? g"]
}

test "a check that has no place waits for the next list" {
  expect year("a b c d e", length: 2, check_gap: 2, missed: ["", "c d", ""])
    == ["a b", "c d", "c! d!", "a? b?"]
}

test "a word that's missed at its check is relearned, and checked again" {
  expect year("a b c", length: 1, check_gap: 2, missed: ["", "", "a", "", "", ""])
    == ["a", "b", "a?", "a!", "b?", "a?", "c"]
}

test "the last checks are brought forward, and then the year is over" {
  expect year("a b c", length: 2, check_gap: 12, missed: ["", "", "", ""])
    == ["a b", "c", "a? b?", "c?", ""]
  expect year("", length: 2, check_gap: 2, missed: []) == [""]
}

test "missed words that don't fit a shorter list aren't forgotten" {
  words = words_from("a b c d")
  var so_far = Progress()
  so_far.add_list(marked(next_list(words, so_far, 3, 2, 0), _ => false))
  so_far.add_list(marked(next_list(words, so_far, 2, 2, 0), _ => true))
  expect next_list(words, so_far, 2, 2, 0)
    == [Entry { word: words[2], reason: :missed }, Entry { word: words[3], reason: :new }]
}

test "the last checks make room for new words, and take their turn in a later list" {
  expect year(
    "a b c d e f g",
    length: 2,
    check_gap: 2,
    missed: ["", "", "", "", "", "", ""],
    kept_places: 1,
  ) == ["a b", "c d", "a? e", "b? f", "c? g", "d? e?", "f? g?", ""]
}

test "missed words don't make room for new words" {
  for (missed, third) in [
    ("", "a? b? i j"), ("e", "e! a? i j"), ("e f", "e! f! i j"), ("e f g", "e! f! g! i"),
    ("e f g h", "e! f! g! h!"),
  ] {
    expect year(
      "a b c d e f g h i j k",
      length: 4,
      check_gap: 2,
      missed: ["", missed],
      kept_places: 2,
    )[2] == third
  }
}

test "a list keeps no more than half of its places, and no more than there are new words" {
  for (text, length, third) in [
    ("a b c", 1, "a?"), ("a b c d e f g h", 3, "a? b? g"), ("a b c d e f g h i", 4, "a? b? c? i"),
    ("a b c d e f g h", 4, "a? b? c? d?"),
  ] {
    expect year(text, length, check_gap: 2, missed: ["", ""], kept_places: 15)[2] == third
  }
}

test "new words fill the free places beyond those that are kept" {
  expect year("a b c d e f g h i j", length: 4, check_gap: 2, missed: ["a b c", ""], kept_places: 1)
    == ["a b c d", "a! b! c! e", "d? f g h"]
}

// This child never misses a word, so with no places kept, checks fill half of their lists.
test "with places kept, no week of 36 has nothing new to learn" {
  (kept_places, weeks_without) = each((0, 18), (1, 0), (5, 0))
  text = List.filled_by(400, i => "w{i}").join(" ")
  lists = year(text, length: 10, check_gap: 3, missed: List.filled(35, ""), kept_places)
  expect lists.count(list => list.ends_with("?")) == weeks_without
}

type Few = Int where 1 <= it <= 6
type Kept = Int where 0 <= it <= 4

// The model keeps the words in three piles, as a teacher with a box of cards would.
test "a year of lists matches a plain model" (weeks: List<(Few, Kept, u8)>, check_gap: Few) {
  words = words_from("a b c d e f g h")
  var so_far = Progress()
  var fresh = List.filled_by(8, i => i), missed = List<Int>(), learned = List<(Int, Int)>()
  for week, (length, kept_places, right_bits) in weeks {
    var due = learned.filter(((_, due_week)) => due_week <= week).map(card => card.0)
    if missed.is_empty() and due.is_empty() and fresh.is_empty() {
      due = learned.map(card => card.0)
    }

    // The last check is put off, one at a time, until the kept places have their new words.
    due.sort()
    kept = fresh.first_items(kept_places).first_items(length / 2).size
    while not due.is_empty() and missed.size + due.size + kept > length { _ = due.pop() }
    expected = (missed.sorted() + due + fresh).first_items(length).list()

    list = next_list(words, so_far, length, check_gap, kept_places)
    expect list.map(entry => entry.word) == expected.map(i => words[i])

    right = expected.filter(i => (right_bits >> i) & 1 == 1)
    so_far.add_list(marked(list, word => right.any(i => words[i] == word)))
    fresh.retain(i => not expected.has(i))
    missed.retain(i => not expected.has(i))
    learned.retain(card => not expected.has(card.0))
    for i in expected {
      if not right.has(i) {
        missed.push(i)
      } else if not due.has(i) {
        learned.push((i, week + check_gap))
      }
    }
  }
}
