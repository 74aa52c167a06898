import ./word { Mark }
import ./testing/box_model { Typist }
import ./testing/driver { Desk }
import ./testing/edits { Shorts, Stroke, Strokes, edited, end_edit, marked_throughout, text_of }
import ./testing/key
import ./testing/samples { marked_verse, marks_of }

// Puts each text in the box in turn, with the cursor at its end.
fn retyped(original: Verse, texts: [Str]) -> List<Verse> {
  var traced = Tracing.new(original)
  for text in texts { traced.follow(text, "") }
  revise(original, texts[texts.size - 1], traced)
}

test "marks follow their words through retyping" {
  var original = Verse.parse("The Lord is my shepherd")
  original.first[1].place_mark(Mark { kind: :bar, letter: 0 })
  original.first[4].place_mark(Mark { kind: :accent, letter: 4 })
  expect marks_of(retyped(original, ["For the LORD * is a “Shepherd,”"]))
    == ["LORD bar 0", "Shepherd accent 4"]
  expect marks_of(retyped(original, ["The Lord is my light"])) == ["Lord bar 0"]
}

test "retyping leaves just the words that were typed" (earlier: Text, edits: List<(Text, Text)>) {
  original = Verse.parse(earlier)
  var traced = Tracing.new(original)
  for (before, after) in edits {
    traced.follow(before, after)
    expect revise(original, before + after, traced)
      == pasting.split_text(before + after).map(text => Verse.parse(text))
  }
}

test "a mark doesn't jump to a copy of its word that's typed or pasted before it" {
  original = marked_verse("Praise the Lord", 2)
  keys = each("Praise the Lord * ", key.paste("Praise the Lord * "), key.paste("Praise the Lord\n"))
  expect edited(original, key.to_start + keys) == "Praise the Lord Praise the ^Lord"
}

test "an erased word's mark doesn't pass to the same word elsewhere" {
  twice = marked_verse("12 Lord * Lord", 0)
  expect edited(twice, "{key.left.repeat(4)}{key.erase_before}") == "Lord"
  expect edited(
    marked_verse("Lord * sing", 0),
    "{key.left.repeat(4)}{key.erase_before}{key.to_end} Lord",
  ) == "sing Lord"
}

test "when a verse is typed afresh, a mark doesn't pass to the same word elsewhere" {
  cried = marked_verse("Hear me * I cried to the Lord", 6)
  expect edited(cried, "{key.erase_before}O Lord my king * help me") == "O Lord my king help me"

  twice = marked_verse("the Lord is the king", 0)
  expect edited(twice, "{key.erase_before}praise the king") == "praise the king"
}

test "opening a verse to edit it doesn't divide or number it in another way" {
  original = Verse.parse(each("He said : sing *", "12* Praise him"))
  [typed] = retyped(original, [original.text()]) else panic("one line is one verse")
  expect typed == original
}

test "whatever is typed, marks stay on their own words, or go with a warning" (
  first: Shorts,
  second: Shorts,
  start: u8,
  strokes: Strokes,
) {
  set_time_limit(120s)
  original = marked_throughout(first, second)
  var desk = Desk.editing(original), model = Typist.new(original)
  for stroke in List.filled(start % (original.text().size + 1), Stroke.left) + strokes {
    desk.press(stroke.keys)
    model.press(stroke.keys)
    model.check(desk.words())
    if stroke is :verses { break }
  }

  end_edit(edit desk)
  lost = original.mark_count() - samples.mark_count(desk.app.psalm)
  if lost == 0 {
    expect desk.app.notice.is_empty()
  } else {
    expect desk.screen.contains("The edit removed {lost} hand-placed mark")
  }
}

// How many times the word at this position is sung before it, and after it.
fn copies_around(words: [Word], at: Size) -> (Int, Int) {
  sung = words[at].key()
  (words[..at].count(each => each.key() == sung), words[at + 1..].count(each => each.key() == sung))
}

test "in a verse that's typed afresh, a mark returns only where there's no doubt that it belongs" (
  first: Shorts,
  second: Shorts,
  new_first: Shorts?,
  new_second: Shorts?,
) {
  if second.is_empty() { return }  // A verse with no second half may be divided anywhere.

  original = marked_throughout(first, second)
  afresh = "{text_of(new_first else first)} * {text_of(new_second else second)}"
  [typed] = retyped(original, ["", afresh]) else panic("one line is one verse")

  for side in Side.all {
    (was, now) = (original.half(side), typed.half(side))
    if word.join(now) == word.join(was) { expect now == was }
    for at, heir in now {
      if heir.marks.is_empty() { continue }
      source = was.find_where(each => each.own_reading == heir.own_reading)
      expect source is some(from) and copies_around(was, from) == copies_around(now, at)
    }
  }
}
