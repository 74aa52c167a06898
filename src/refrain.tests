import server/scenarios { run_command, write_file }
import ./app { App }
import ./chant { Role }
import ./verse { Verse }
import ./word { Mark, MarkKind, Reading }
import ./testing/driver { Desk }
import ./testing/key
import ./testing/machine { leave, open_desk, press, saved_marks, with_desk }
import ./testing/samples

// The verses in which this line of the first verse is repeated.
fn repeated_in(verses: [Str], role: Role) -> List<Size> {
  repeats = repeats_of(samples.psalm_of(verses), LineId { role })
  expect repeats.all(id => id.role == role)
  repeats.map(id => id.verse)
}

fn is_repeated_by(line: Str, other: Str) -> Bool {
  repeated_in(["O sing * {line}", "Rejoice * {other}"], :second) == [1]
}

test "capitals, punctuation and the way that a letter was typed don't hide a repeat" {
  expect is_repeated_by("praise him, and magnify him.", "“Praise HIM — and (magnify) him!”")
  expect is_repeated_by("the Lord's name is blessèd", "the LORD’S name is blesse\u{300}d")
  expect is_repeated_by("praise the Lord", "praise * the † Lord")
}

test "a repeat has all of the words, in their order, and no others" {
  other = each("praise the", "praise the Lord always", "the Lord praise", "praise thy Lord", "")
  expect not is_repeated_by("praise the Lord", other)
}

test "a word that's typed in parts is neither the whole word nor two words" {
  expect is_repeated_by("all the peo-ple", "all the Peo\u{2010}ple")
  expect not is_repeated_by("all the peo-ple", "all the people")
  expect not is_repeated_by("I lack no-thing", each("I lack no thing", "I lack no—thing"))
  expect not is_repeated_by("I lack no thing", "I lack no-thing")
  expect is_repeated_by("thy loving-kindness", "thy loving kindness")
}

test "a word whose capitals join into fewer letters has no place for the other's marks" {
  (capitals, small) = (Word { spelling: "Ⓜ\u{200d}Ⓜ" }, Word { spelling: "ⓜ\u{200d}ⓜ" })
  expect capitals.key() == small.key() and not is_same_word(capitals, small)
}

test "a repeat has the same place in its verse" {
  verses = [
    "O sing † O sing * O sing",
    "O sing † to him * for ever",
    "Rejoice † O sing * for ever",
    "O sing * for ever",
    "Rejoice * O sing",
    "O sing",
    "† O † sing * for ever",
  ]
  expect repeated_in(verses, :flex) == [1]
  expect repeated_in(verses, :first) == [2, 3, 5, 6]
  expect repeated_in(verses, :second) == [4]
}

fn second_halves(source: Psalm) -> List<Text> {
  List.filled_by(source.verses.size, verse => samples.singing(source, :second, verse))
}

fn mark_counts(source: Psalm) -> List<Int> { source.verses.map(each => each.value.mark_count()) }

// The Benedicite, with an accent on the second "him" of verse 2, where the cursor is.
fn accented_once() -> Desk {
  var desk = Desk.new(samples.benedicite())
  desk.press(key.down.repeat(3))
  desk.choose("fy")
  desk.press("{key.right}^")
  desk
}

test "m copies an accent to the repeats before and after it, and leaves the cursor" {
  var desk = accented_once()
  (cursor, typed) = (desk.app.cursor, desk.verses())
  desk.press("m")
  expect desk.app.notice == "2 lines changed." and desk.screen.contains("2 lines changed.")
  expect desk.app.cursor == cursor and desk.highlighted == "him" and desk.verses() == typed
  expect second_halves(desk.app.psalm)[..3] == [
    "praise him, and mag ni fy | him=^D for=~B ev=^C er.=~A",
    "praise him, and mag ni fy | him=^D for=~B ev=^C er.=~A",
    "Praise him and mag ni fy | him=^D for=~B ev=^C er!=~A",
  ]
  expect desk.app.psalm.flagged() == [LineId { verse: 3, role: :second }]
}

test "m doesn't copy proposed marks, and says that a line has none by hand" {
  var desk = Desk.new(samples.benedicite())
  expect desk.app.psalm.flagged() == List.filled_by(4, verse => LineId { verse, role: :second })
  desk.press("{key.down.repeat(3)}m")
  expect desk.screen.contains("no hand mark") and desk.app.psalm == samples.benedicite()
  desk.press("u")
  expect desk.screen.contains("nothing to undo")

  desk = Desk.new(samples.turn_us_again())
  desk.press("m")
  expect desk.screen.contains("no hand mark") and desk.app.psalm == samples.turn_us_again()
}

test "m is one step for undo, and none if the repeats already match" {
  var desk = accented_once()
  desk.press("m")
  copied = desk.app.psalm
  desk.press("m")
  expect desk.screen.contains("repeats already match") and desk.app.psalm == copied
  desk.press("u")
  expect mark_counts(desk.app.psalm) == [0, 1, 0, 0] and desk.screen.contains("3 lines flagged")

  // An m that changes nothing doesn't cost her the redo.
  desk.press("{key.up}mr")
  expect desk.app.psalm == copied
}

test "the copies are her own marks, in the file and under another chant, and aren't linked" {
  var desk = accented_once()
  desk.press("m")
  desk = Desk.new(Psalm.from_json(desk.app.psalm.to_json()))
  desk.press("c{key.up.repeat(5)}\r")
  expect desk.app.psalm.chant.name == "Tone 8G"
  sung = second_halves(desk.app.psalm)
  expect sung[..3] == [
    "praise him, and mag | ni=B fy=C him=^A for=G ev=G er.=~G",
    "praise him, and mag | ni=B fy=C him=^A for=G ev=G er.=~G",
    "Praise him and mag | ni=B fy=C him=^A for=G ev=G er!=~G",
  ]
  expect sung[3].contains("fy | him")

  desk.press("{key.down.repeat(3)}x")
  cleared = second_halves(desk.app.psalm)
  expect cleared[1].contains("fy | him") and (cleared[0], cleared[2]) == (sung[0], sung[2])
  desk.press("{key.down.repeat(2)}m")
  expect desk.app.notice == "1 line changed." and second_halves(desk.app.psalm) == sung
}

test "a flex line's bar goes only to other flex lines" {
  var desk = Desk.new(samples.turn_us_again())
  desk.choose("gain")
  desk.press("|m")
  expect desk.app.notice == "1 line changed." and mark_counts(desk.app.psalm) == [1, 1, 0]
  expect samples.singing(desk.app.psalm, :flex, each(0, 1)) == "Turn us a | gain,=^C O=A God,=~A"
}

test "m works from a flagged line, and flags its repeat" {
  var desk = Desk.new(samples.turn_us_again())
  desk.choose("us")
  desk.press("|m")
  expect desk.app.notice == "1 line changed." and desk.screen.count("Turn ‖ us again") == 2
  expect desk.app.psalm.flagged() == [LineId { role: :flex }, LineId { verse: 1, role: :flex }]
}

test "m says that a line has no repeat, and makes no step for undo" {
  plain = samples.psalm_of([
    "Let the people praise thee, O God * let all the people praise thee.",
    "Let the people praise thee, O God * let all the peo-ple praise thee.",
  ])
  var desk = Desk.new(plain)
  desk.press(key.down)
  desk.choose("all")
  desk.press("|m")
  expect desk.screen.contains("no repeat") and mark_counts(desk.app.psalm) == [1, 0]
  expect samples.singing(desk.app.psalm, :second, 1).contains("| peo")
  desk.press("u")
  expect desk.app.psalm == plain
}

test "m says when it removes a repeat's own marks" {
  var desk = accented_once()
  desk.press("|{key.down.repeat(2)}")
  desk.choose("mag")
  desk.press("|^{key.right.repeat(3)}^{key.up.repeat(2)}")
  marked = desk.app.psalm
  desk.press("m")
  expect desk.screen.contains("2 lines changed. That removed 2 hand-placed marks. Undo it with u.")
  expect mark_counts(desk.app.psalm) == [2, 2, 2, 0]
  desk.press("u")
  expect desk.app.psalm == marked
}

test "marks that were placed in another order already match" {
  var desk = Desk.new(samples.psalm_of(["Praise the Lord", "Praise the Lord"]))
  desk.press("|^{key.down.repeat(2)}^|m")
  expect desk.screen.contains("already match")
}

test "a mark goes on the same letter, however the repeat's word is divided" {
  var desk = Desk.new(samples.psalm_of(["the Lord be blessed", "The Lord be BLESSED"]))
  desk.app.teach(Reading { stresses: [0] }, :here)
  desk.press(key.down.repeat(2))
  desk.app.teach(Reading { breaks: [4], stresses: [0] }, :here)
  desk.press("{key.right}^m")
  blessed = desk.app.psalm.verses[0].first[3]
  expect blessed.marks == [Mark { kind: :accent, letter: 4 }]
  expect blessed.own_reading == Reading { stresses: [0] }
}

// Ways to type a few lines. Two have the same words just when they have the same `words`.
table Phrase | text: Str          | words: Int {
  plain      | "lack nothing"     | 0
  loud       | "“LACK, Nothing!”" | 0
  in_parts   | "lack no-thing"    | 1
  apart      | "lack no thing"    | 2
  dashed     | "Lack—no—thing"    | 2
  reversed   | "nothing lack"     | 3
}

type Few = Size where it < 7
type Placings = List<(Few, MarkKind, Few)> where it.size <= 3
data DrawnLine { phrase: Phrase, placings: Placings }
data DrawnVerse { flex: DrawnLine?, first: DrawnLine, second: DrawnLine }
type DrawnVerses = List<DrawnVerse> where 1 <= it.size <= 8

// Returns the psalm, and which words each of its lines has.
fn build(verses: [DrawnVerse]) -> (Psalm, Map<LineId, Int>) {
  var built = Psalm.new(), wording = Map<LineId, Int>()
  for verse, drawn in verses {
    flex = if drawn.flex is some(line) { "{line.phrase.text} † " } else { "" }
    var whole = Verse.parse("{flex}{drawn.first.phrase.text} * {drawn.second.phrase.text}")
    lines: List<DrawnLine?> = [drawn.flex, drawn.first, drawn.second]
    for role in Role.all {
      line = lines[Int(role)] else continue
      wording[LineId { verse, role }] = line.phrase.words
      edit words = whole.line(role)
      words[0].own_reading = Reading { stresses: [verse] }
      for (at, kind, letter) in line.placings {
        edit marked = words[at % words.size]
        marked.place_mark(Mark { kind, letter: letter % marked.letter_count() })
      }
    }

    built.verses.push(Frozen.of(whole))
  }

  (built, wording)
}

fn marks_in(source: Psalm, id: LineId) -> Set<Text> {
  var marks = Set<Text>()
  for at, each in source.words(id) { marks.extend(each.marks.map(mark => "{at} {mark}")) }
  marks
}

fn unmarked(source: Psalm) -> Psalm {
  var bare = copy source
  for id in source.line_ids() {
    bare.verses[id.verse].edit_value(each => each.clear_marks(id.role))
  }

  bare
}

test "m makes just the repeats match, changes nothing else, and says what it did" (
  verses: DrawnVerses,
  position: u8,
) {
  (before, wording) = build(verses)
  ids = wording.keys()
  chosen = ids[position % ids.size]
  var desk = App.new(before)
  desk.go_to(chosen)
  cursor = desk.cursor
  desk.mark_repeats()

  wanted = marks_in(before, chosen)
  repeats =
    ids.filter(id => id != chosen and id.role == chosen.role and wording[id] == wording[chosen])
  changed = repeats.filter(id => not wanted.is_empty() and marks_in(before, id) != wanted)
  for id in ids {
    if changed.has(id) {
      expect marks_in(desk.psalm, id) == wanted
    } else {
      expect desk.psalm.words(id) == before.words(id)
    }
  }

  expect unmarked(desk.psalm) == unmarked(before) and desk.cursor == cursor
  expect desk.notice.contains(
    if wanted.is_empty() {
      "no hand mark"
    } else if repeats.is_empty() {
      "no repeat"
    } else if changed.is_empty() {
      "already match"
    } else {
      "{changed.size.with_noun("line", "lines")} changed."
    }
  )
  expect desk.notice.contains("removed")
    == changed.any(id => not wanted.has_all(marks_in(before, id)))

  desk.undo()
  expect desk.psalm == before and desk.notice.contains("nothing to undo") == changed.is_empty()
}

test "a bar that m copies from a flagged line is saved, and --print flags both" with scenarios {
  with_desk(() => {
    write_file("80.json", samples.turn_us_again().to_json())
    desk = open_desk("80.json")
    press(desk, "{key.left.repeat(6)}{key.right}|m", "1 line changed.")
    expect leave(desk, :quit) == 0 and saved_marks("80.json") == 2

    printed = run_command("80.json --print")
    expect printed.exit_code == 3 and printed.stderr == "pointing: flagged lines: 2\n"
    expect printed.stdout.count("Turn | us again") == 2
  })
}
