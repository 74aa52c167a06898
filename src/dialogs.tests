import ./chant { Chant }
import ./chant_form { ChantForm }
import ./lesson { Reach }
import ./psalm { LineId }
import ./sheet
import ./testing/driver { Desk }
import ./testing/key
import ./testing/samples

test "an unfamiliar word is taught once, starting from a guess" {
  var desk = Desk.new(samples.psalm_of(["O Melchizedek the * word of Melchizedek."]))
  expect desk.screen.contains("2 lines flagged")
  desk.press("w")
  expect desk.screen.contains("Melc - hi - ze - dek")

  desk.press("{key.left}- {key.right.repeat(3)}-{key.right}- ")
  expect desk.screen.contains("Mel - chi - ze - dek")
  desk.press("\r")
  expect desk.screen.contains("O Mel-| chi-ze-dek the")
    and desk.screen.contains("word | of Mel-chi-ze-dek.")
  expect not desk.screen.contains("flagged")
  desk.press("u")
  expect desk.screen.contains("2 lines flagged")
}

test "a guess that isn't accepted isn't used" {
  var desk = Desk.new(samples.psalm_of(["Dóminus * Dóminus"]))
  desk.press("w{key.escape}")
  expect desk.app.dialog is none and desk.screen.contains("2 lines flagged")
}

test "a word can be stressed in one place only" {
  var desk = Desk.new(samples.psalm_of(["I will trust in thee * I will trust in thee"]))
  desk.press("{key.down}{key.right.repeat(4)}w h")
  expect desk.screen.contains("I will | trust in thee *") and desk.screen.contains("^A~G")
  expect desk.app.psalm.taught.is_empty()
}

test "a hyphened word is taught whole, keeps its hyphen's break, and may get another" {
  var desk = Desk.new(samples.psalm_of(["praise him ev-ery"]))
  desk.press("{key.right}w-")
  expect desk.screen.contains("ev - ery")
  desk.press("{key.right.repeat(2)}- {each("h", "\r")}")
  expect samples.singing(desk.app.psalm, :first) == "praise him ev- er | y=^D~C"
}

test "the parts of an unfamiliar word are taught one at a time" {
  var desk = Desk.new(samples.psalm_of(["he is my sal-vation"]))
  desk.press("w\r")
  expect desk.app.psalm.taught.keys() == ["vation"] and desk.screen.contains("sal-| va-tion")
}

fn Desk.stresses(self, id: LineId) -> List<Bool> {
  @app.psalm.line(id).syllables.map(pointed => pointed.syllable.stress is :stressed)
}

type Part = Size where it < 4
type Lessons = List<(Part, Reach)> where it.size <= 5

test "a stress that's set on a hyphened word takes effect there, and on no other word" (
  lessons: Lessons,
) {
  set_time_limit(120s)
  var desk = Desk.new(samples.psalm_of(["no-thing up-on * nothing upon no thing up on"]))
  var here = [true, false, false, true], elsewhere = [true, false, false, true]
  for (part, reach) in lessons {
    desk.press(
      "{key.left.repeat(3)}{key.right.repeat(part)}w {if reach is :here { "h" } else { "\r" }}"
    )
    here[part] = not here[part]
    if reach is :everywhere {
      for at in [part, part ^ 1] { elsewhere[at] = here[at] }
    }

    expect desk.stresses(LineId { role: :first }) == here
    expect desk.stresses(LineId { role: :second }) == elsewhere[..] + [true, true, true, false]
  }
}

test "the menu counts each chant's flags, and a choice says which marks it can't obey" {
  var desk = Desk.new(samples.shepherd())
  desk.press("|")
  marked = desk.app.psalm
  desk.press("c{key.down}")
  expect desk.highlighted.words().list() == ["Tone", "1g", "1", "flagged"]
  desk.press("\r")
  expect desk.screen.contains("Kept 1 hand-placed mark in flagged lines.")
  expect desk.screen.contains("my ‖ shepherd;") and desk.app.psalm.verses == marked.verses
  desk.press("c{key.up}\r")
  expect desk.app.psalm == marked and not desk.screen.contains("flagged")
}

test "a chant is described, corrected, used and then revised" {
  var desk = Desk.new(samples.shepherd())
  desk.press("cn\r")
  expect desk.screen.contains("Give the chant a name")
  desk.press("Tone 2\r")
  expect desk.screen.contains("Another chant has that name")
  desk.press("b\t{key.erase_before}A: G F E\r")
  expect desk.screen.contains("First half: mark at least one note as accented")
  desk.press("{key.left.repeat(3)}^\r")
  expect desk.screen.contains("Tone 2b   A: G ^F E  *")
    and desk.screen.contains("is | my shep-herd;")

  desk.press("ceis\r")
  expect desk.app.psalm.own_chants == [desk.app.psalm.chant]
    and desk.app.psalm.chant.name == "Tone 2bis"
}

test "a chant's intonation and flex are checked, may be blank, and are there to revise" {
  var desk = Desk.new(samples.shepherd())
  desk.press("cnOurs\t\t\t")
  expect desk.screen.contains("Intonation   G A") and desk.screen.contains("Flex         ^C (A)")
  desk.press("{key.erase_before}^G A\r")
  expect desk.screen.contains("Intonation: ^G isn't a plain note")
  desk.press("{key.erase_before}\t{key.erase_before}C B\r")
  expect desk.screen.contains("Flex: mark at least one note as accented")
    and desk.screen.contains("For each half")
  expect desk.app.psalm == samples.shepherd()

  desk.press("{key.erase_before}\r")
  expect desk.app.psalm.chant == Chant { ..chant.tones[0], name: "Ours", intonation: [], flex: [] }
  desk.press("ce\t\t\tE F G\t^C (B) ~B\r")
  revised = desk.app.psalm.chant
  expect revised.intonation == ["E", "F", "G"] and chant.notation_of(revised.flex) == "^C (B) ~B"
  desk.press("ce\r")
  expect desk.app.psalm.own_chants == [revised] and desk.app.dialog is none
}

test "the help fits the screen, and takes no commands" {
  var desk = Desk.new(samples.shepherd())
  desk.press("?d")
  expect desk.screen.contains("Reading a line") and desk.screen.contains("saved as you go")
  expect desk.screen.contains("Put the † after") and desk.screen.contains("Intone no verse")
  expect desk.screen.contains("m       Copy your marks in this line to its repeats, so they match.")
  desk.press(key.escape)
  expect desk.app.dialog is none and desk.app.psalm == samples.shepherd()
}

test "her own chant has no intonation or flex until she gives it them" {
  var desk = Desk.new(samples.psalm_of([samples.wings]))
  desk.press("cnOurs\t\t\t{key.erase_before}\t{key.erase_before}\rc")
  expect desk.highlighted.words().list() == ["Ours", "1", "flagged"]
  desk.press(key.escape)
  expect desk.app.psalm.flagged() == [LineId { role: :flex }]

  printed = sheet.render(desk.app.psalm)
  desk.press("o")
  expect sheet.render(desk.app.psalm) == printed

  desk.press("ce\t\t\tE F G\t^C (B) ~B\r")
  expect desk.app.psalm.flagged().is_empty()
  expect samples.singing(desk.app.psalm, :flex)
    == "He=E shall=F de=G fend thee un der his | wings,=^C~B"
}

test "e on a built-in tone starts a copy of it, which undo takes out of the menu" {
  var desk = Desk.new(samples.psalm_of([samples.shepherd_verse]))
  desk.press("c{key.down.repeat(2)}e")
  expect desk.app.dialog == :chant_form(ChantForm {
    name: "",
    first: "F: ^G (F) (F) ~F",
    second: "F: E ^C (D) (D) ~D",
    intonation: "C D",
    flex: "^F (D) (D) ~D",
    replaces: none,
  })

  desk.press("Ours\rc")
  ours = Chant { ..chant.tones[2], name: "Ours" }
  expect desk.app.psalm.chant == ours and desk.menu() == [ours] + chant.tones
  expect desk.highlighted.starts_with("Ours") and desk.screen.contains("Tone 2")

  desk.press(key.escape)
  desk.press("uc")
  expect desk.app.psalm.chant.name == "Tone 8G" and desk.menu() == chant.tones
  expect not desk.screen.contains("Ours")
}

fn Desk.menu(self) -> List<Chant> {
  some(:chant_menu(menu)) = @app.dialog else panic("the menu isn't open")
  menu.choices.map(choice => choice.chant)
}

test "Esc drops a title, and Enter tidies its spaces and is one step for undo" {
  var desk = Desk.new(samples.psalm_of([samples.shepherd_verse]))
  desk.press("tPsalm 23{key.escape}")
  expect desk.screen.contains("Untitled") and not desk.screen.contains("Psalm 23")
  desk.press("u")
  expect desk.screen.contains("There's nothing to undo.")

  desk.press("t  Psalm   23 \r")
  expect desk.app.psalm.title == "Psalm 23" and desk.screen.contains("Psalm 23")
  desk.press("u")
  expect desk.screen.contains("Untitled")
}
