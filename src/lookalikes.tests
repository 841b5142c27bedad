// Text that's pasted, or that a phone has corrected, has to count as the typed text that it looks
// like. These tests draw such pairs, and try them wherever two texts are compared.
import calls { Edit }
import test_tabs
import unicode
import server/scenarios
import ../share/typing
import ./children { ChildName }
import ./helpers { enroll, tess_with_class }
import ./main { play }
import ./spelling { Spelling, Word }
import ./words

table Piece       | typed: Str | pasted: Str {
  letter          | "a"        | "a"
  soft_hyphen     | ""         | "\u{ad}"
  zero_width      | ""         | "\u{200b}"
  word_joiner     | ""         | "\u{2060}"
  direction_mark  | ""         | "\u{200e}"
  byte_order_mark | ""         | "\u{feff}"
  two_spaces      | " b"       | "  b"
  tab             | " b"       | "\tb"
  no_break_space  | " b"       | "\u{a0}b"
  thin_space      | " b"       | "\u{2009}b"
  opening_quote   | "'"        | "‘"
  closing_quote   | "'"        | "’"
  hyphen          | "-"        | "\u{2010}"
  no_break_hyphen | "-"        | "\u{2011}"
  fi              | "fi"       | "\u{fb01}"
  ffl             | "ffl"      | "\u{fb04}"
  accent          | "é"        | "e\u{301}"
}

type Pieces = List<Piece> where it.size <= 8

// Returns the text as it's typed, and as it's pasted.
fn pair_of(pieces: [Piece]) -> (Text, Text) {
  ("x{pieces.map(it => it.typed).join("")}", "x{pieces.map(it => it.pasted).join("")}")
}

test "a word is saved as it's typed, and only once" (pieces: Pieces) with scenarios {
  // In the box for words, a tab starts the sentence.
  (typed, pasted) = pair_of(pieces.filter(piece => piece != :tab))
  play(() => {
    (tess, oaks) = tess_with_class("{pasted}, owl, {typed}")
    expect tess.send(Server.words.list(oaks)).map(word => Text(word.spelling))
      == [copy typed, "owl"]

    respelled = Word { spelling: Spelling.of(pasted) else panic("that's short enough") }
    change = Edit.of(Word { spelling: "owl" }, respelled)
    expect tess.send(Server.words.update(oaks, "owl", change)) fails e
      and e.message == "The class already has that word."
  })
}

test "a word that was saved as it was pasted is the same word as the typed one" (pieces: Pieces) {
  (typed, pasted) = pair_of(pieces)
  keys =
    [typed, pasted].map(text => Word { spelling: Spelling.of(text) else panic("it's short") }.key())
  expect keys[0] == keys[1]
}

test "no child is given a name that looks like a classmate's" (
  pieces: Pieces,
  is_pasted_first: Bool,
) with scenarios {
  (typed, pasted) = pair_of(pieces)
  (first, second) = if is_pasted_first { (pasted, typed) } else { (typed, pasted) }
  play(() => {
    (tess, oaks) = tess_with_class("")
    (_, leo) = (enroll(tess, oaks, first), enroll(tess, oaks, "Leo"))
    expect tess.send(Server.children.add(oaks, second)) fails e
      and e.message.starts_with("Two children would be called")

    name = ChildName.of(second) else panic("that's short enough")
    expect tess.send(Server.children.rename(leo, Edit.of("Leo", name))) fails e
      and e.message.starts_with("Two children would be called")
  })
}

test "practice accepts what looks like the word" (pieces: Pieces, is_pasted_first: Bool)
    with scenarios, test_tabs {
  (typed, pasted) = pair_of(pieces.filter(piece => piece != :tab))
  (word, attempt) = if is_pasted_first { (pasted, typed) } else { (typed, pasted) }
  play(() => {
    (tess, oaks) = tess_with_class(word)
    tab = tess.open_tab("/children/{enroll(tess, oaks, "Mia")}/practice")
    tab.click("Cover it")
    tab.type("Write the word", attempt)
    tab.click("Check it")
    expect tab.is_visible("That's right!")
  })
}

test "a key is that of the tidied text, even where tidying is skipped" (
  pieces: Pieces,
  text: Text,
) {
  pasted: Text = "{pair_of(pieces).1}{text}"
  expect typing.key(pasted) == unicode.name_key(typing.tidy(pasted))
}
