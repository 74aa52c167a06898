import ./psalm { Psalm }
import ./verse { Piece, Verse }
import ./word
import ./testing/driver { Desk }
import ./testing/edits { Scraps, joined, typing_desk }
import ./testing/key
import ./testing/samples { pasture_verse, shepherd_verse }

test "pasted text is split into verses" {
  expect split_text("a * b\nc\nd *\n  e\n\nf\n* g\n") == ["a * b", "c", "d * e", "f * g"]
  expect split_text("a :\nb\n2 c\nd *\ne\nf\nGlory * be\n\nAmen")
    == ["a : b", "2 c d * e f", "Glory * be", "Amen"]
}

test "a pasted line that follows or begins with the divider stays in its verse" {
  expect split_text("The Lord\n: my king") == ["The Lord : my king"]
  expect split_text("He said *\nto me : sing") == ["He said * to me : sing"]
  expect split_text("He said : sing\n* to me") == ["He said : sing * to me"]
}

test "a pasted line that ends in † runs on, unless a blank line or a number follows it" {
  expect split_text("a, † \n  b *\nc\nd†\ne * f") == ["a, † b * c", "d† e * f"]
  expect split_text("1 a * b\nGlory †\nbe * c") == ["1 a * b", "Glory † be * c"]
  expect split_text("a †\n\nb †\n2 c †") == ["a †", "b †", "2 c †"]
}

test "however a paste is split, its verses have all of its letters, in order" (
  pieces: List<Piece>,
) {
  pasted = pieces.map(piece => piece.text).join("")
  kept = split_text(pasted).map(text => Verse.parse(text).text()).join(" ")
  expect kept.bytes.filter(byte => not " *:".has(byte))
    == pasted.bytes.filter(byte => not " *:\n".has(byte))
}

type Divider = star | colon
type Spacing = one_line | break_before | break_after

// A verse with a star may also have a spaced colon in either half, as punctuation.
data Printed { divider: Divider, spacing: Spacing, has_colons: (Bool, Bool), has_flex: Bool }

test "a pasted psalm has the same verses, on whichever side of each divider its lines break" (
  psalm: List<Printed>,
  has_numbers: Bool,
) {
  var pasted = "", expected = List<Verse>()
  for at, printed in psalm {
    is_starred = printed.divider is :star
    flex = if printed.has_flex { "O come, †\n  " } else { "" }
    first = flex + if is_starred and printed.has_colons.0 { "He said : sing" } else { "Sing" }
    second = if is_starred and printed.has_colons.1 { "to me : amen" } else { "praise" }
    divider = if is_starred { "*" } else { ":" }
    before = if printed.spacing is :break_before { "\n  " } else { " " }
    after = if printed.spacing is :break_after { "\n  " } else { " " }
    if has_numbers { pasted.add("{at + 1} ") }
    pasted.add("{first}{before}{divider}{after}{second}\n")
    expected.push(Verse {
      number: if has_numbers { u32(at + 1) } else { none },
      first: word.parse_words(first),
      second: word.parse_words(second),
    })
  }

  expect split_text(pasted).map(text => Verse.parse(text)) == expected
}

test "a paste that ends its line ends the verse, and Ctrl-R does nothing" {
  var desk = Desk.new(Psalm.new())
  desk.press("{key.ctrl_r}O {key.paste("sing * praises\r")}")
  expect desk.verses() == ["O sing * praises", ""] and desk.app.draft is not none
}

test "a verse that's pasted as three lines is pointed in the same three" {
  var desk = Desk.new(Psalm.new())
  desk.press(key.paste(samples.wings.replace("† ", "†\r").replace("* ", "*\r")))
  desk.press(key.escape)
  expect desk.app.psalm == samples.psalm_of([samples.wings])
}

test "a pasted psalm is one step for undo" {
  var desk = Desk.new(Psalm.new())
  desk.press(key.paste("1 Praise the Lord *\r  O my soul.\r2 Sing * praises\r"))
  desk.press(key.escape)
  expect desk.verses() == ["1 Praise the Lord * O my soul.", "2 Sing * praises"]
  desk.press("u")
  expect desk.verses().is_empty()
}

test "one paste follows another, and each is a step for undo" {
  (lord, king) = ("Sing * praise the Lord", "Sing * praise the King")
  rejoice = "Rejoice * praise the Lord"
  var desk = Desk.new(samples.psalm_of([shepherd_verse, pasture_verse]))
  desk.press("a{key.paste("{lord}\r{king}")}{key.paste("{rejoice}\r")}{key.escape}")
  expect desk.verses() == [shepherd_verse, lord, king, rejoice, pasture_verse]
  desk.press("u")
  expect desk.verses() == [shepherd_verse, lord, king, pasture_verse]
  desk.press("u")
  expect desk.verses() == [shepherd_verse, pasture_verse]
}

test "Ctrl-J ends a verse as a pasted line break does, and is a step for undo" {
  var desk = Desk.new(Psalm.new())
  desk.press("{shepherd_verse}{key.ctrl_j}{pasture_verse}{key.escape}")
  expect desk.verses() == [shepherd_verse, pasture_verse]
  desk.press("u")
  expect desk.verses() == [shepherd_verse]
}

test "Esc after a paste leaves the cursor in the first pasted verse" {
  var desk = Desk.new(Psalm.new())
  desk.press("{key.paste("{shepherd_verse}\r{pasture_verse}")}{key.escape}")
  expect desk.verses() == [shepherd_verse, pasture_verse]
  expect desk.app.cursor.line == psalm.LineId { verse: 0, role: :second }
}

table Opening | keys: Str | kept: Size | text: Str {
  add         | "a"       | 2          | ""
  insert      | "i"       | 1          | ""
  retype      | "e"       | 1          | "O sing * praise him"
}

test "lines that are pasted become verses, the next is typed after them, and each is one undo" (
  opening: Opening,
  before: Scraps,
  after: Scraps,
) {
  set_time_limit(120s)
  var desk = typing_desk("")
  (opened, verses) = (desk.app.psalm, desk.verses())
  pasted = "{joined(before)}\r{joined(after)}"
  desk.press(opening.keys + key.paste(pasted))
  expect desk.app.draft is some(draft) and draft.editor.text().is_empty()

  desk.press("Amen{key.escape}")
  added = split_text(opening.text + pasted.replace("\r\n", "\n").replace("\r", "\n"))
    .map(text => Verse.parse(text).text())
  later = verses[if opening is :insert { 1 } else { 2 }..]
  expect desk.verses().filter(text => not text.is_empty())
    == verses[..opening.kept] + added.filter(text => not text.is_empty()) + ["Amen"] + later

  desk.press("uu")
  expect desk.app.psalm == opened
}

test "what's typed after a paste is the next verse, and a paste after Esc is refused aloud" {
  prayer = "Lord, have mercy * and hear our prayer."
  var desk = Desk.new(Psalm.new())
  desk.press("{key.paste("{shepherd_verse}\r{pasture_verse}")}{prayer}\r{key.escape}")
  three = samples.psalm_of([shepherd_verse, pasture_verse, prayer])
  expect desk.app.psalm == three
  expect samples.singing(three, :first, 2).contains("mer=^D")
    and samples.singing(three, :second, 2).contains("prayer.=^A")

  desk.press(key.paste(shepherd_verse))
  expect desk.app.psalm == three and desk.screen.contains("nothing is being typed")
}

test "a paste with no box to go in changes nothing, and the screen says so" {
  var desk = typing_desk(each("", "?", "w", "c"))
  earlier = desk.app
  desk.press(key.paste(each("d", "d\rq\r")))
  expect desk.app.psalm == earlier.psalm and desk.app.dialog == earlier.dialog
  expect desk.app.draft is none and desk.screen.contains("nothing is being typed")
}

test "a paste goes into a dialog's field, with no notice" {
  var desk = typing_desk(each("t", "cn"))
  desk.press(key.paste("Ours\r"))
  expect desk.app.dialog is not none and desk.screen.contains("Ours") and desk.app.notice.is_empty()
}
