import ./chant { Side }
import ./pasting
import ./psalm { Psalm }
import ./sheet
import ./word { Mark, MarkKind, Reading }
import ./testing/box_model { Typist }
import ./testing/driver { Desk }
import ./testing/key
import ./testing/samples { marked_verse, marks_of }

// Edits the verse, and returns the psalm's words with a ^ before each one that has a mark.
fn edited(original: Verse, keys: Str) -> Text {
  var desk = Desk.editing(original)
  desk.press(keys)
  desk.words().map(each => "^".repeat(each.marks.size) + each.spelling).join(" ")
}

// Puts each text in the box in turn, with the cursor at its end.
fn retyped(original: Verse, texts: [Str]) -> List<Verse> {
  var traced = Tracing.new(original)
  for text in texts { traced.follow(text, "") }
  revise(original, texts[texts.size - 1], traced)
}

test "marks follow their words through retyping" {
  var original = Verse.parse("The Lord is my shepherd")
  original.first[1].place_mark(Mark { kind: :bar, letter: 0 })
  original.first[4].place_mark(Mark { kind: :accent, letter: 4 })
  expect marks_of(retyped(original, ["For the LORD * is a “Shepherd,”"]))
    == ["LORD bar 0", "Shepherd accent 4"]
  expect marks_of(retyped(original, ["The Lord is my light"])) == ["Lord bar 0"]
}

test "retyping leaves just the words that were typed" (earlier: Text, edits: List<(Text, Text)>) {
  original = Verse.parse(earlier)
  var traced = Tracing.new(original)
  for (before, after) in edits {
    traced.follow(before, after)
    expect revise(original, before + after, traced)
      == pasting.split_text(before + after).map(text => Verse.parse(text))
  }
}

test "a mark doesn't jump to a copy of its word that's typed or pasted before it" {
  original = marked_verse("Praise the Lord", 2)
  keys = each("Praise the Lord * ", key.paste("Praise the Lord * "), key.paste("Praise the Lord\n"))
  expect edited(original, key.to_start + keys) == "Praise the Lord Praise the ^Lord"
}

test "an erased word's mark doesn't pass to the same word elsewhere" {
  twice = marked_verse("12 Lord * Lord", 0)
  expect edited(twice, "{key.left.repeat(4)}{key.erase_before}") == "Lord"
  expect edited(
    marked_verse("Lord * sing", 0),
    "{key.left.repeat(4)}{key.erase_before}{key.to_end} Lord",
  ) == "sing Lord"
}

test "when a verse is typed afresh, a mark doesn't pass to the same word elsewhere" {
  cried = marked_verse("Hear me * I cried to the Lord", 6)
  expect edited(cried, "{key.erase_before}O Lord my king * help me") == "O Lord my king help me"

  twice = marked_verse("the Lord is the king", 0)
  expect edited(twice, "{key.erase_before}praise the king") == "praise the king"
}

test "opening a verse to edit it doesn't divide or number it in another way" {
  original = Verse.parse(each("He said : sing *", "12* Praise him"))
  [typed] = retyped(original, [original.text()]) else panic("one line is one verse")
  expect typed == original
}

test "the input's own undo and yank bring back a word's mark" {
  twice = marked_verse("12 Lord * Lord", 0)
  expect edited(twice, "{key.left.repeat(4)}{key.erase_before}{each(key.undo, key.yank)}")
    == "^Lord Lord"
}

table Stroke   | keys: Str {
  left         | key.left
  right        | key.right
  to_start     | key.to_start
  to_end       | key.to_end
  backspace    | key.backspace
  delete       | key.delete
  erase_word   | key.erase_word
  erase_before | key.erase_before
  erase_after  | key.erase_after
  word_back    | key.alt(key.backspace)
  word_ahead   | key.alt("d")
  g            | "g"
  o            | "O"
  space        | " "
  comma        | ","
  star         | "*"
  dagger       | "†"
  word_before  | key.paste("go ")
  word_after   | key.paste(" go")
  half         | key.paste("O go * ")
  verses       | key.paste("O go\nO ")
}

// With so few words, most verses repeat one.
type Short = o | go | god
type Shorts = List<(Short, MarkKind, u8)> where it.size <= 4
type Strokes = List<Stroke> where it.size <= 25

fn text_of(half: Shorts) -> Text { half.map(each => each.0.name).join(" ") }

// Every word has a mark, and a reading that holds its position in the verse.
fn marked_throughout(first: Shorts, second: Shorts) -> Verse {
  var original = Verse.parse("{text_of(first)} * {text_of(second)}")
  for at, (_, kind, letter) in first + second {
    edit marked = samples.word_at(edit original, at)
    marked.place_mark(Mark { kind, letter: letter % marked.letter_count() })
    marked.own_reading = Reading { stresses: [at] }
  }

  original
}

// A paste of several lines has already ended the edit, and begun a new verse.
fn end_edit(edit desk: Desk) {
  if desk.app.cursor.line.verse == 0 { desk.press(key.escape) }
}

test "whatever is typed, marks stay on their own words, or go with a warning" (
  first: Shorts,
  second: Shorts,
  start: u8,
  strokes: Strokes,
) {
  set_time_limit(120s)
  original = marked_throughout(first, second)
  var desk = Desk.editing(original), model = Typist.new(original)
  for stroke in List.filled(start % (original.text().size + 1), Stroke.left) + strokes {
    desk.press(stroke.keys)
    model.press(stroke.keys)
    model.check(desk.words())
    if stroke is :verses { break }
  }

  end_edit(edit desk)
  lost = original.mark_count() - samples.mark_count(desk.app.psalm)
  if lost == 0 {
    expect desk.app.notice.is_empty()
  } else {
    expect desk.screen.contains("The edit removed {lost} hand-placed mark")
  }
}

// How many times the word at this position is sung before it, and after it.
fn copies_around(words: [Word], at: Size) -> (Int, Int) {
  sung = words[at].key()
  (words[..at].count(each => each.key() == sung), words[at + 1..].count(each => each.key() == sung))
}

test "in a verse that's typed afresh, a mark returns only where there's no doubt that it belongs" (
  first: Shorts,
  second: Shorts,
  new_first: Shorts?,
  new_second: Shorts?,
) {
  if second.is_empty() { return }  // A verse with no second half may be divided anywhere.

  original = marked_throughout(first, second)
  afresh = "{text_of(new_first else first)} * {text_of(new_second else second)}"
  [typed] = retyped(original, ["", afresh]) else panic("one line is one verse")

  for side in Side.all {
    (was, now) = (original.half(side), typed.half(side))
    if word.join(now) == word.join(was) { expect now == was }
    for at, heir in now {
      if heir.marks.is_empty() { continue }
      source = was.find_where(each => each.own_reading == heir.own_reading)
      expect source is some(from) and copies_around(was, from) == copies_around(now, at)
    }
  }
}

type Handwork = mark | reading | both

test "an edit gives a warning just when it removes something that was set by hand" (
  first: Shorts,
  second: Shorts,
  strokes: Strokes,
  handwork: Handwork,
) {
  set_time_limit(120s)
  var original = marked_throughout(first, second)
  for side in Side.all {
    for edit each in original.half(side) {
      if handwork is :mark { each.own_reading = none }
      if handwork is :reading { each.marks.clear() }
    }
  }

  var desk = Desk.editing(original)
  for stroke in strokes {
    desk.press(stroke.keys)
    if stroke is :verses { break }
  }

  end_edit(edit desk)

  // This doesn't name a word's fields, so it also covers any that are added.
  kept = desk.words()
    .count(each => each != Word { before: each.before, spelling: each.spelling, after: each.after })
  expect desk.screen.contains("The edit removed") == (kept < original.words().size)
}

const with_him = "The Lord is with him * and all kings shall serve him"
const give_thanks = "O give thanks unto the Lord * and praise the name of the Lord"

test "erasing a second half and undoing that leaves a mark on its own copy of the word" {
  (text, at, kind) = each(
    (with_him, 4, MarkKind.accent),
    (with_him, 10, MarkKind.accent),
    (give_thanks, 5, MarkKind.bar),
  )
  var desk = Desk.editing(marked_verse(text, at, kind))
  marked = desk.app.psalm
  second = text.cut_text("* ").1 else panic("it has two halves")
  desk.press("{key.left.repeat(second.size)}{key.erase_after}{key.undo}\r")
  expect desk.app.psalm == marked and desk.app.notice.is_empty()
  if at == 4 {
    printed = sheet.render(desk.app.psalm)
    expect printed.contains("with | him") and printed.contains("all | kings shall serve him")
  }
}

table Return  | keys: Str       | is_undo: Bool {
  undo        | key.undo        | true
  undo_slash  | key.undo_slash  | true
  undo_hyphen | key.undo_hyphen | true
  redo        | key.redo        | false
}

type Revising = stroke(Stroke) | yank | back(Return)
type Revisings = List<Revising> where it.size <= 25

test "when the box's undo or redo brings back a text, every mark is where it was then" (
  first: Shorts,
  second: Shorts,
  start: u8,
  steps: Revisings,
) {
  set_time_limit(120s)
  var desk = Desk.editing(marked_throughout(first, second))
  opened = desk.app.psalm
  desk.press(key.left.repeat(start % (desk.box().size + 1)))

  var past = List<(Text, Psalm)>(), future = List<(Text, Psalm)>()
  for step in steps + List.filled(steps.size, Revising.back(:undo)) {
    var seen = (desk.box(), desk.app.psalm)
    desk.press(match step {
      :stroke(:verses) => continue  // That would end this verse's box.
      :stroke(stroke) => stroke.keys
      :yank => key.yank
      :back(pressed) => pressed.keys
    })

    if step is :back(pressed) {
      // One undo may take back several letters.
      while seen.0 != desk.box() {
        if pressed.is_undo { future.push(seen) } else { past.push(seen) }
        seen =
          (if pressed.is_undo { past.pop() } else { future.pop() }) else panic("it's a new text")
      }

      expect desk.app.psalm == seen.1
    } else if seen.0 != desk.box() {
      past.push(seen)
      future.clear()
    }
  }

  expect desk.app.psalm == opened
}
