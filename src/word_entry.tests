import server/scenarios
import ./helpers { enroll, tess_with_class }
import ./main { play }
import ./plans
import ./words

fn read_back(text: Str) -> List<Text> {
  read_words(text).map(word => "{word.spelling}|{word.sentence}")
}

expect read_back("cat\r\n\n dog , fish,\n") == ["cat|", "dog|", "fish|"]
expect read_back("their: Look: their dog, Rex.") == ["their|Look: their dog, Rex."]
expect read_back("o’clock\tIt's 3:00.") == ["o'clock|It's 3:00."]
expect read_back("ice   cream") == ["ice cream|"]
expect read_back("a".repeat(40)).size == 1
expect read_back("cat\n{"a".repeat(41)}") fails e and e.message.starts_with("Line 2 is too long")
expect read_back("cat: {"a".repeat(201)}") fails e and e.message.starts_with("Line 1 is too long")
expect read_back("cat\n\tdog\n\tfish") == ["cat|", "dog|", "fish|"]
expect read_back("heard: I heard it.\t") == ["heard|I heard it."]
expect read_back("heard:\tI heard it.") == ["heard|I heard it."]
expect read_back("cat\n: The cat sat.") fails e and e.message.starts_with("Line 2 has no word")

const numbered_paste = "1. because\n2.\tfriend\tShe is my friend.\n  10) ant, bee\n•\tcat\n- dog: The dog barked.\n* eel\n11."

expect read_back(numbered_paste)
  == ["because|", "friend|She is my friend.", "ant|", "bee|", "cat|", "dog|The dog barked.", "eel|"]

expect read_back("-tion\n1st\n3D\nice-cream") == ["-tion|", "1st|", "3D|", "ice-cream|"]
expect read_some_words("•") fails e and e.message == "Enter at least one word."

expect read_some_words("1. : A sentence.") fails e
  and e.message == "Line 1 has no word before its sentence."

test "a numbered list gives the same words to a class and to a child" with scenarios {
  play(() => {
    (tess, oaks) = tess_with_class(numbered_paste)
    mia = enroll(tess, oaks, "Mia")
    expect tess.send(Server.plans.add_words(mia, numbered_paste)).added.join(", ")
      == "because, friend, ant, bee, cat, dog, eel"
    expect tess.send(Server.plans.of_child(mia)).own_words == tess.send(Server.words.list(oaks))
  })
}

table Gap  | text: Str {
  nothing  | ""
  space    | " "
  tab      | "\t"
  tabs     | "\t \t"
  no_break | "\u{a0}"
}

table Divider | text: Str {
  colon       | ":"
  tab         | "\t"
}

table Sample  | text: Str {
  cat         | "cat"
  ice_cream   | "ice cream"
  oclock      | "o'clock"
  suffix      | "-tion"
  starred     | "*star"
  first       | "1st"
  decimal     | "1.5 liters"
  abbreviated | "a. m."
}

table Marker | text: Str {
  number     | "1."
  bracket    | "207)"
  bullet     | "•"
  dash       | "-"
  star       | "*"
}

type Space = Gap where it != :nothing

table Remark | text: Str {
  blank      | ""
  plain      | "It sat."
  punctuated | "Look: it's 3:00, Rex."
}

type Samples = List<Sample> where not it.is_empty()

data Line {
  marker: (Marker, Space)?,
  samples: Samples,
  sentence: (Divider, Remark)?,
  gaps: (Gap, Gap, Gap),
}

test "each word and its sentence are read back, however the lines are spaced or numbered" (
  lines: List<Line>,
) {
  var text = "", expected = List<Text>()
  for line in lines {
    (indent, middle, end) = line.gaps
    text.add(indent.text)
    if line.marker is some((marker, gap)) { text.add("{marker.text}{gap.text}") }
    text.add(line.samples.map(it => it.text).join(", "))
    if line.sentence is some((divider, remark)) {
      text.add("{divider.text}{middle.text}{remark.text}")
    }

    text.add("{end.text}\n")
    sentence = line.sentence.map(((_, remark)) => remark.text) else ""
    for sample in line.samples { expected.push("{sample.text}|{sentence}") }
  }

  expect read_back(text) == expected
}

test "a marker alone is no word, and only a line's first is dropped" (marker: Marker, gap: Gap) {
  expect read_back("{gap.text}{marker.text}{gap.text}\r\ncat") == ["cat|"]
  expect read_back("{marker.text} {marker.text} cat, {marker.text} dog")
    == ["{marker.text} cat|", "{marker.text} dog|"]
}

test "what's nearly a marker is read as a word" {
  start = each("1", ".", ")", "(1)", "1.)", "1.2.", "a)", "--", "–", "+", "Week 1.")
  expect read_back("{start} cat") == ["{start} cat|"]
}

test "a line of many words and much padding is read within the time limit" {
  run_as_written()
  expect read_words("{"a,".repeat(50_000)}:{" ".repeat(200_000)}It sat.").size == 50_000
}

const fillers: List<Text> = ["a,", "a", "1", "- ", " ", "\n", "\u{316}\u{301}"]

// Other people's saves wait while this is read, so it mustn't take time for each pair of its parts.
test "long text of any shape is read or refused within the time limit" {
  run_as_written()
  text: Text = "{each(fillers).repeat(30_000)}:{each(fillers).repeat(100_000)}."
  words = read_words(text) catch e {
    expect e.message.starts_with("Line ")
    return
  }

  expect not words.is_empty()
}
