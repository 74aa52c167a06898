test "punctuation stays with its word, outside the spelling" {
  words = parse_words(" “Lo,\tthe  Lord’s loving-kindness — (’tis) kings' ")
  expect words.map(word => word.spelling)
    == ["Lo", "the", "Lord’s", "loving", "kindness", "tis", "kings"]
  expect words.map(word => word.text())
    == ["“Lo, ", "the ", "Lord’s ", "loving-", "kindness — ", "(’tis) ", "kings'"]
}

test "text with no letters is kept too" {
  expect parse_words(" \n ").is_empty()
  expect parse_words("… !") == [Word { spelling: "… !" }]
}

test "case, the kind of apostrophe and how an accent was typed don't make another word" {
  expect Word { spelling: "LORD’S" }.key() == "lord's"
  expect Word { spelling: "Blesse\u{300}d" }.key() == "blessèd"
  expect letters("blesse\u{300}d").size == 7
}

test "a mark stays on its letter when the word is divided again" {
  word = Word { spelling: "blessed", marks: [Mark { kind: :bar, letter: 5 }] }
  two = word.syllables(Reading { breaks: [5], stresses: [0] })
  expect two.map(each => (each.stress, each.has_hand_bar))
    == [(:stressed, false), (:unstressed, true)]
  expect word.syllables(none).map(each => (each.stress, each.has_hand_bar)) == [(:unknown, true)]
}

type Position = Size where it < 8

test "however words are divided, their syllables spell the text" (
  text: Text,
  breaks: List<Position>,
) {
  reading = Reading { breaks: breaks.map(at => Size(at)) }
  var spelled = ""
  for word in parse_words(text) {
    for syllable in word.syllables(reading) { spelled.add(word.syllable_text(syllable.span)) }
  }

  expect spelled == tidy(text)
}

// What web pages, word processors and PDFs leave in text that's copied from them.
table Unseen       | text: Str {
  soft_hyphen      | "\u{ad}"
  zero_width_space | "\u{200b}"
  word_joiner      | "\u{2060}"
  byte_order_mark  | "\u{feff}"
  left_to_right    | "\u{200e}"
  isolate          | "\u{2068}"
}

test "text that looks the same has the same words" (insertions: List<(u8, Unseen)>) {
  seen = "“Lo, nothing is the Lord’s loving-kindness — blesse\u{300}d 12”"
  var pieces = letters(seen).map(letter => copy letter)
  for (at, unseen) in insertions { pieces.insert(at % (pieces.size + 1), unseen.text) }
  expect parse_words(pieces.join("")) == parse_words(seen)
}

test "a joiner that shapes a word's letters is kept" {
  spelling = each("می\u{200c}خواهم", "क्\u{200d}ष")
  expect parse_words(spelling) == [Word { spelling }]
}
