import server/scenarios { run_command, write_file }
import ./chant { Chant, Role }
import ./psalm { LineId, Psalm }
import ./sheet
import ./verse { Verse }
import ./testing/driver { Desk }
import ./testing/key
import ./testing/machine { with_desk }
import ./testing/samples { stray_star }

fn roles(source: Psalm) -> List<Role> { source.line_ids().map(id => id.role) }

test "a † divides a first half into two lines, however it's spaced" {
  source = samples.psalm_of([samples.wings.replace(", † ", each(", † ", ",† ", ", †", ",†"))])
  expect roles(source) == [:flex, :first, :second]
  expect samples.singing(source, :flex) == "He shall de fend thee un der his | wings,=^C~A"
  expect samples.singing(source, :first) == "and thou shalt be safe un der his | feath=^D ers=~C"
  expect samples.singing(source) == samples.sing(samples.wings.cut('*').1 else "")
}

const stray_dagger = "! a verse may have one †, and only between the words of its first half"

test "any other † leaves its half undivided, and flags only that half" {
  both = samples.psalm_of([
    "Praise the Lord † O my soul † and all that is within me * praise † his holy name.",
  ])
  expect roles(both) == [:first, :second]
  expect samples.singing(both, each(:first, :second)) == stray_dagger

  first = each("† Praise the Lord", "Praise the Lord †", "Praise †† the Lord", "†", "12 † Praise")
  source = samples.psalm_of(["{first} * O my soul."])
  expect roles(source) == [:first, :second] and samples.singing(source, :first) == stray_dagger
  expect samples.singing(source) == "| O=B my=C soul.=^A~G"
}

test "a stray † doesn't undo the other half's flex, and only a stray star is an earlier reason" {
  source = samples.psalm_of(["Praise the Lord † O my soul * O † Melchizedek"])
  expect source.flagged() == [LineId { role: :second }] and roles(source).size == 3
  expect samples.singing(source) == stray_dagger
  expect samples.sing("O my † soul * praise him") == stray_star
}

test "under a chant with no flex, only the flex line is flagged" {
  var source = samples.psalm_of([samples.wings])
  source.choose_chant(Chant { ..source.chant, flex: [] })
  expect source.flagged() == [LineId { role: :flex }]
  expect samples.singing(source, :flex) == "! this chant has no flex"
}

test "the arrows, n and the count of flags take a flex line as a line of its own" {
  var desk = Desk.new(samples.psalm_of([samples.wings]))
  expect desk.highlighted == "wings," and desk.screen.contains("his | wings, †")
  desk.press("{key.right}{key.left}|{key.down}")
  expect desk.highlighted == "feath-" and desk.screen.contains("1 line flagged")
  desk.press("{key.left.repeat(20)}|{key.down}")
  expect desk.screen.contains("2 lines flagged")
  desk.press("n")
  expect desk.highlighted == "his"
  desk.press("n")
  expect desk.highlighted == "and"
}

test "--print counts a flex line's flag apart from the next line's" with scenarios {
  with_desk(() => {
    write_file("136.json", samples.psalm_of(["O Sihon † and Og * O praise the Lord."]).to_json())
    printed = run_command("136.json --print")
    expect printed.exit_code == 3 and printed.stderr == "pointing: flagged lines: 2\n"
  })
}

test "f divides a first half, says why it can't elsewhere, and is one step for undo" {
  plain = samples.psalm_of([samples.wings.replace("† ", "")])
  var desk = Desk.new(plain)
  desk.choose("wings")
  desk.press("f")
  divided = samples.psalm_of([samples.wings])
  expect desk.app.psalm == divided and desk.highlighted == "wings,"
  desk.press("e")
  expect desk.screen.contains("wings, † and")

  desk.press(key.escape)
  desk.press("{key.down}f")
  expect desk.highlighted == "feath-" and desk.screen.contains("can't follow the last word")
  desk.press(key.down)
  desk.choose("truth")
  desk.press("f")
  expect desk.screen.contains("Only a first half") and desk.app.psalm == divided

  desk.press("u")
  expect sheet.render(desk.app.psalm) == sheet.render(plain) and desk.highlighted == "wings,"
  desk.press("r")
  expect desk.app.psalm == divided
}

// Presses f on a syllable of the verse's first line, and returns its text.
fn after_f(typed: Str, syllable: Str) -> Text {
  var desk = Desk.new(samples.psalm_of([typed]))
  desk.choose(syllable)
  desk.press("f")
  expect desk.highlighted.starts_with(syllable)
  desk.verses()[0]
}

test "f goes after a word's punctuation and all of its hyphened parts" {
  expect after_f("“Sing!” — (O sing)", "“Sing") == "“Sing!” — † (O sing)"
  expect after_f("Sing—O sing", "Sing") == "Sing—†O sing"
  expect after_f("lack no-thing, Lord", each("no", "thing")) == "lack no-thing, † Lord"
  expect after_f("thy loving-kindness is", "lov") == "thy loving-kindness † is"
  expect after_f("I lack no-thing", "no") == "I lack no-thing"
}

test "f removes every other † in the half, or lifts just the word's own" {
  expect after_f("O sing to † the Lord", "sing") == "O sing † to the Lord"
  expect after_f("† O sing to †† the †Lord † * a † b", "sing") == "O sing † to the Lord * a † b"
  expect after_f("O † sing to † the Lord", "to") == "O † sing to the Lord"
  expect after_f("lack no-thing † Lord", "no") == "lack no-thing Lord"
  expect after_f("O sing †", "sing") == "O sing †"
}

test "lifting a † doesn't run two words together" {
  expect after_f("O sing{each("†", " †", "† ", " † ")}to him", "sing") == "O sing to him"
  expect after_f("O sing†’tis he", "sing") == "O sing’ tis he"
}

test "each line has its own bar, and both outlast the lifting of the †" {
  var desk = Desk.new(samples.psalm_of([samples.love]))
  desk.press("o")
  desk.choose("love")
  desk.press("|{key.down}")
  desk.choose("liv")
  desk.press("|{key.up}")
  marked = desk.app.psalm
  expect samples.singing(marked, :flex) == "Be=G cause=A he hath set his | love=^C up=A on=A me,=~A"
  expect samples.singing(marked, :first) == "there fore will I de | liv=^D er=C him=~C"

  desk.choose("me")
  desk.press("f")
  expect desk.screen.contains("1 line flagged") and desk.app.psalm.line_ids().size == 2
  expect desk.screen.contains("his ‖ love") and desk.screen.contains("de-‖ liver")
  desk.press("f")
  expect desk.app.psalm == marked
  desk.press("x")
  expect desk.screen.count("‖") == 1 and desk.screen.contains("de-‖ liv-er")
}

table Gap    | text: Str {
  space      | " "
  comma      | ", "
  dash       | "—"
  hyphen     | "-"
  quote      | " “"
  apostrophe | "’"
  colon      | " : "
  spaced     | " † "
  tight      | "†"
}

type Gaps = List<List<Gap>> where 1 <= it.size <= 5

test "however a half is punctuated, f leaves one † where it's put, and the same words to edit" (
  opening: List<Gap>,
  gaps: Gaps,
  position: u8,
) {
  between = gaps.map(pieces => pieces.map(piece => piece.text).join(""))
  typed = Verse.parse("{opening.map(piece => piece.text).join("")}go{between.join("go")} * sing")
  if typed.first.size < 2 { return }

  at: Size = 1 + position % (typed.first.size - 1)
  var changed = copy typed
  toggle(edit changed.first, at)
  if is_before(typed.first, at) {
    expect not is_before(changed.first, at)
  } else {
    expect flex_size(changed.first) == at
  }

  expect Verse.parse(changed.text()) == changed
  expect ink(changed.text()) == ink(typed.text())

  if count(typed.first) == 0 {
    toggle(edit changed.first, at)
    expect changed == typed
  }
}

fn ink(text: Str) -> Text { text.replace(" ", "").replace("†", "") }

test "f in the line after a flex moves the †, and the cursor and a mark stay on their syllable" {
  var desk = Desk.new(samples.psalm_of([
    "O give thanks unto the Lord † for he is gracious and merciful * O my soul",
  ]))
  desk.press(key.down)
  desk.choose("cious")
  desk.press("^f")
  expect desk.verses()
    == ["O give thanks unto the Lord for he is gracious † and merciful * O my soul"]
  expect desk.app.psalm.flagged().is_empty()
  expect samples.singing(desk.app.psalm, :flex).ends_with("gra | cious=^C~A")

  printed = sheet.render(desk.app.psalm)
  expect printed.contains("gra-| cious †") and printed.contains("and | mer-ci-ful *")
  expect desk.highlighted == "cious"
  desk.press("^")
  expect samples.mark_count(desk.app.psalm) == 0
}
