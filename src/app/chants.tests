// Choosing a chant, and describing one's own.
import ../sheet
import ../testing/driver { Desk }
import ../testing/key
import ../testing/samples

test "a chant that can't obey a mark flags its line, and the mark is still there to go back to" {
  var marked = samples.marked_shepherd()
  expect marked.flagged().is_empty()

  marked.choose_chant(chant.tones[1])
  expect marked.line(LineId {}).flag == :hand_marks_conflict
  expect marked.line(LineId {}).syllables[4].has_bar

  marked.choose_chant(chant.tones[0])
  expect marked == samples.marked_shepherd()
}

test "the menu counts each chant's flags, and a choice says which marks it can't obey" {
  var desk = Desk.new(samples.shepherd())
  desk.press("|")
  marked = desk.app.psalm
  desk.press("c{key.down}")
  expect desk.highlighted.words().list() == ["Tone", "1g", "1", "flagged"]
  desk.press("\r")
  expect desk.screen.contains("Kept 1 hand-placed mark in flagged lines.")
  expect desk.screen.contains("my ‖ shepherd;") and desk.app.psalm.verses == marked.verses
  desk.press("c{key.up}\r")
  expect desk.app.psalm == marked and not desk.screen.contains("flagged")
}

test "a chant is described, corrected, used and then revised" {
  var desk = Desk.new(samples.shepherd())
  desk.press("cn\r")
  expect desk.screen.contains("Give the chant a name")
  desk.press("Tone 2\r")
  expect desk.screen.contains("Another chant has that name")
  desk.press("b\t{key.erase_before}A: G F E\r")
  expect desk.screen.contains("First half: mark at least one note as accented")
  desk.press("{key.left.repeat(3)}^\r")
  expect desk.screen.contains("Tone 2b   A: G ^F E  *")
    and desk.screen.contains("is | my shep-herd;")

  desk.press("ceis\r")
  expect desk.app.psalm.own_chants == [desk.app.psalm.chant]
    and desk.app.psalm.chant.name == "Tone 2bis"
}

test "a chant's intonation and flex are checked, may be blank, and are there to revise" {
  var desk = Desk.new(samples.shepherd())
  desk.press("cnOurs\t\t\t")
  expect desk.screen.contains("Intonation   G A") and desk.screen.contains("Flex         ^C (A)")
  desk.press("{key.erase_before}^G A\r")
  expect desk.screen.contains("Intonation: ^G isn't a plain note")
  desk.press("{key.erase_before}\t{key.erase_before}C B\r")
  expect desk.screen.contains("Flex: mark at least one note as accented")
    and desk.screen.contains("For each half")
  expect desk.app.psalm == samples.shepherd()

  desk.press("{key.erase_before}\r")
  expect desk.app.psalm.chant == Chant { ..chant.tones[0], name: "Ours", intonation: [], flex: [] }
  desk.press("ce\t\t\tE F G\t^C (B) ~B\r")
  revised = desk.app.psalm.chant
  expect revised.intonation == ["E", "F", "G"] and chant.notation_of(revised.flex) == "^C (B) ~B"
  desk.press("ce\r")
  expect desk.app.psalm.own_chants == [revised] and desk.app.dialog is none
}

test "her own chant has no intonation or flex until she gives it them" {
  var desk = Desk.new(samples.psalm_of([samples.wings]))
  desk.press("cnOurs\t\t\t{key.erase_before}\t{key.erase_before}\rc")
  expect desk.highlighted.words().list() == ["Ours", "1", "flagged"]
  desk.press(key.escape)
  expect desk.app.psalm.flagged() == [LineId { role: :flex }]

  printed = sheet.render(desk.app.psalm)
  desk.press("o")
  expect sheet.render(desk.app.psalm) == printed

  desk.press("ce\t\t\tE F G\t^C (B) ~B\r")
  expect desk.app.psalm.flagged().is_empty()
  expect samples.singing(desk.app.psalm, :flex)
    == "He=E shall=F de=G fend thee un der his | wings,=^C~B"
}

fn Desk.menu(self) -> List<Chant> {
  some(:chant_menu(menu)) = @app.dialog else panic("the menu isn't open")
  menu.choices.map(choice => choice.chant)
}

test "e on a built-in tone starts a copy of it, which undo takes out of the menu" {
  var desk = Desk.new(samples.psalm_of([samples.shepherd_verse]))
  desk.press("c{key.down.repeat(2)}e")
  expect desk.app.dialog == :chant_form(ChantForm {
    name: "",
    first: "F: ^G (F) (F) ~F",
    second: "F: E ^C (D) (D) ~D",
    intonation: "C D",
    flex: "^F (D) (D) ~D",
    replaces: none,
  })

  desk.press("Ours\rc")
  ours = Chant { ..chant.tones[2], name: "Ours" }
  expect desk.app.psalm.chant == ours and desk.menu() == [ours] + chant.tones
  expect desk.highlighted.starts_with("Ours") and desk.screen.contains("Tone 2")

  desk.press(key.escape)
  desk.press("uc")
  expect desk.app.psalm.chant.name == "Tone 8G" and desk.menu() == chant.tones
  expect not desk.screen.contains("Ours")
}
