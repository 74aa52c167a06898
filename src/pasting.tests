import ./verse { Piece, Verse }
import ./word

test "pasted text is split into verses" {
  expect split_text("a * b\nc\nd *\n  e\n\nf\n* g\n") == ["a * b", "c", "d * e", "f * g"]
  expect split_text("a :\nb\n2 c\nd *\ne\nf\nGlory * be\n\nAmen")
    == ["a : b", "2 c d * e f", "Glory * be", "Amen"]
}

test "a pasted line that follows or begins with the divider stays in its verse" {
  expect split_text("The Lord\n: my king") == ["The Lord : my king"]
  expect split_text("He said *\nto me : sing") == ["He said * to me : sing"]
  expect split_text("He said : sing\n* to me") == ["He said : sing * to me"]
}

test "a pasted line that ends in † runs on, unless a blank line or a number follows it" {
  expect split_text("a, † \n  b *\nc\nd†\ne * f") == ["a, † b * c", "d† e * f"]
  expect split_text("1 a * b\nGlory †\nbe * c") == ["1 a * b", "Glory † be * c"]
  expect split_text("a †\n\nb †\n2 c †") == ["a †", "b †", "2 c †"]
}

test "however a paste is split, its verses have all of its letters, in order" (
  pieces: List<Piece>,
) {
  pasted = pieces.map(piece => piece.text).join("")
  kept = split_text(pasted).map(text => Verse.parse(text).text()).join(" ")
  expect kept.bytes.filter(byte => not " *:".has(byte))
    == pasted.bytes.filter(byte => not " *:\n".has(byte))
}

type Divider = star | colon
type Spacing = one_line | break_before | break_after

// A verse with a star may also have a spaced colon in either half, as punctuation.
data Printed { divider: Divider, spacing: Spacing, has_colons: (Bool, Bool), has_flex: Bool }

test "a pasted psalm has the same verses, on whichever side of each divider its lines break" (
  psalm: List<Printed>,
  has_numbers: Bool,
) {
  var pasted = "", expected = List<Verse>()
  for at, printed in psalm {
    is_starred = printed.divider is :star
    flex = if printed.has_flex { "O come, †\n  " } else { "" }
    first = flex + if is_starred and printed.has_colons.0 { "He said : sing" } else { "Sing" }
    second = if is_starred and printed.has_colons.1 { "to me : amen" } else { "praise" }
    divider = if is_starred { "*" } else { ":" }
    before = if printed.spacing is :break_before { "\n  " } else { " " }
    after = if printed.spacing is :break_after { "\n  " } else { " " }
    if has_numbers { pasted.add("{at + 1} ") }
    pasted.add("{first}{before}{divider}{after}{second}\n")
    expected.push(Verse {
      number: if has_numbers { u32(at + 1) } else { none },
      first: word.parse_words(first),
      second: word.parse_words(second),
    })
  }

  expect split_text(pasted).map(text => Verse.parse(text)) == expected
}
