import ./chant { Role }
import ./samples

// The verses in which this line of the first verse is repeated.
fn repeated_in(verses: [Str], role: Role) -> List<Size> {
  repeats = repeats_of(samples.psalm_of(verses), LineId { role })
  expect repeats.all(id => id.role == role)
  repeats.map(id => id.verse)
}

fn is_repeated_by(line: Str, other: Str) -> Bool {
  repeated_in(["O sing * {line}", "Rejoice * {other}"], :second) == [1]
}

test "capitals, punctuation and the way that a letter was typed don't hide a repeat" {
  expect is_repeated_by("praise him, and magnify him.", "“Praise HIM — and (magnify) him!”")
  expect is_repeated_by("the Lord's name is blessèd", "the LORD’S name is blesse\u{300}d")
  expect is_repeated_by("praise the Lord", "praise * the † Lord")
}

test "a repeat has all of the words, in their order, and no others" {
  other = each("praise the", "praise the Lord always", "the Lord praise", "praise thy Lord", "")
  expect not is_repeated_by("praise the Lord", other)
}

test "a word that's typed in parts is neither the whole word nor two words" {
  expect is_repeated_by("all the peo-ple", "all the Peo\u{2010}ple")
  expect not is_repeated_by("all the peo-ple", "all the people")
  expect not is_repeated_by("I lack no-thing", each("I lack no thing", "I lack no—thing"))
  expect not is_repeated_by("I lack no thing", "I lack no-thing")
  expect is_repeated_by("thy loving-kindness", "thy loving kindness")
}

test "a word whose capitals join into fewer letters has no place for the other's marks" {
  (capitals, small) = (Word { spelling: "Ⓜ\u{200d}Ⓜ" }, Word { spelling: "ⓜ\u{200d}ⓜ" })
  expect capitals.key() == small.key() and not is_same_word(capitals, small)
}

test "a repeat has the same place in its verse" {
  verses = [
    "O sing † O sing * O sing",
    "O sing † to him * for ever",
    "Rejoice † O sing * for ever",
    "O sing * for ever",
    "Rejoice * O sing",
    "O sing",
    "† O † sing * for ever",
  ]
  expect repeated_in(verses, :flex) == [1]
  expect repeated_in(verses, :first) == [2, 3, 5, 6]
  expect repeated_in(verses, :second) == [4]
}
