import server/scenarios { run_command, write_file }
import ./psalm { Psalm }
import ./word { Reading }
import ./testing/driver { Desk }
import ./testing/key
import ./testing/machine { end_desk, open_desk, press, with_desk }
import ./testing/samples

fn intoned(verse: Str) -> Psalm { Psalm { ..samples.psalm_of([verse]), intoned: :every_verse } }

// Each line's syllables that have a note before its bar.
fn openings(source: Psalm) -> List<Text> {
  source.line_ids().map(id => {
    sung = samples.singing(source, id.role, id.verse).cut('|').0
    sung.words().filter(part => part.has('=')).join(" ")
  })
}

fn bars(source: Psalm) -> List<Size?> {
  source.line_ids().map(id => source.line(id).syllables.find_where(pointed => pointed.has_bar))
}

test "o steps through which verses are intoned, and says which" {
  var desk = Desk.new(samples.psalm_of([
    "The Lord is my shepherd; * therefore can I lack nothing.",
    "Blessed be the Lord * for evermore.",
  ]))
  expect openings(desk.app.psalm) == ["", "", "", ""]
  desk.press("o")
  expect desk.screen.contains("The first verse is intoned.")
  expect openings(desk.app.psalm) == ["The=G Lord=A", "", "", ""]

  desk.press("iPraise the Lord * O my soul.{key.escape}")
  first = desk.app.psalm
  expect openings(first) == ["Praise=G the=A", "", "", "", "", ""]

  desk.press("o")
  all = desk.app.psalm
  expect desk.screen.contains("All verses are intoned.") and desk.screen.contains("Bless-ed be")
  expect openings(all) == ["Praise=G the=A", "", "The=G Lord=A", "", "Bless=G ed=A", ""]

  desk.press("o")
  expect desk.screen.contains("No verse is intoned.") and openings(desk.app.psalm).join("") == ""
  expect bars(first) == bars(desk.app.psalm) and bars(all) == bars(desk.app.psalm)

  desk.press("u")
  expect desk.app.psalm == all
  desk.press("u")
  expect desk.app.psalm == first
}

test "with too few syllables before the bar, the intonation is left out whole" {
  expect samples.singing(intoned("Praise God * O my soul."), :first) == "Praise | God=^D~C"

  var desk = Desk.new(intoned("The Lord is my shepherd; * therefore can I lack nothing."))
  desk.press("c{key.down}\r")
  expect samples.singing(desk.app.psalm, :first) == "The | Lord=^Bb is=A my=~A shep=^G herd;=~A"
  desk.press("c{key.up}\r")
  expect samples.singing(desk.app.psalm, :first) == "The=G Lord=A is my | shep=^D herd;=~C"
}

test "an unfamiliar word flags its line just where the intonation reaches it" {
  unfamiliar = `! "Melchizedek" needs its syllables and stresses`
  var source = intoned("Melchizedek is a priest * O praise the Lord.")
  expect Psalm { ..source, intoned: :no_verse }.flagged().is_empty()
  expect samples.singing(source, :first) == unfamiliar

  source.taught["melchizedek"] = Reading { breaks: [3, 7, 8], stresses: [3] }
  expect samples.singing(source, :first) == "Mel=G chiz=A e dek is a | priest=^D~C"
  expect samples.singing(intoned("O thou Melchizedek the priest * O praise the Lord."), :first)
    == "O=G thou=A Melchizedek the | priest=^D~C"

  // Until it's taught, nobody knows if it has enough syllables.
  expect samples.singing(intoned(each("Melchizedek reigns", "O Melchizedek Og reigns")), :first)
    == unfamiliar
}

test "a flagged line gets no intonation, and keeps its own reason" {
  source = intoned(each("Praise the Lord †", "Og is the king of Bashan", "Praise him for it and"))
  expect source.line(psalm.LineId {}).flag is not none
  expect source.line(psalm.LineId {})
    == Psalm { ..source, intoned: :no_verse }.line(psalm.LineId {})
}

test "in a verse with a flex, only the flex line is intoned" {
  source = intoned(samples.love)
  expect samples.singing(source, :flex) == "Be=G cause=A he hath set his love up | on=^C me,=~A"
  expect openings(source) == ["Be=G cause=A", "", ""]
  expect openings(intoned("Praise God † for he is good * O my soul")) == ["", "", ""]
}

test "which verses are intoned is saved, and a flag that it brings is counted" with scenarios {
  with_desk(() => {
    verses = ["Blessed be the Lord * for evermore.", "Melchizedek is a priest * O praise the Lord."]
    write_file("110.json", samples.psalm_of(verses).to_json())
    expect run_command("110.json --print").exit_code == 0

    desk = open_desk("110.json")
    press(desk, "oo", "All verses are intoned.")
    end_desk(desk, :ctrl_c)
    printed = run_command("110.json --print")
    expect printed.exit_code == 3 and printed.stdout.contains(`! "Melchizedek" needs`)
    press(open_desk("110.json"), "o", "No verse is intoned.")
  })
}
