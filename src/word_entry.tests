fn read_back(text: Str) -> List<Text> {
  read_words(text).map(word => "{word.spelling}|{word.sentence}")
}

expect read_back("cat\r\n\n dog , fish,\n") == ["cat|", "dog|", "fish|"]
expect read_back("their: Look: their dog, Rex.") == ["their|Look: their dog, Rex."]
expect read_back("o’clock\tIt's 3:00.") == ["o'clock|It's 3:00."]
expect read_back("ice   cream") == ["ice cream|"]
expect read_back("a".repeat(40)).size == 1
expect read_back("cat\n{"a".repeat(41)}") fails e and e.message.starts_with("Line 2 is too long")
expect read_back("cat: {"a".repeat(201)}") fails e and e.message.starts_with("Line 1 is too long")
expect read_back("cat\n\tdog\n\tfish") == ["cat|", "dog|", "fish|"]
expect read_back("heard: I heard it.\t") == ["heard|I heard it."]
expect read_back("heard:\tI heard it.") == ["heard|I heard it."]
expect read_back("cat\n: The cat sat.") fails e and e.message.starts_with("Line 2 has no word")
