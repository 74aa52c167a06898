// Setting a word's syllables and stresses, with w.
import ./testing/driver { Desk }
import ./testing/key
import ./testing/samples

test "an unfamiliar word is taught once, starting from a guess" {
  var desk = Desk.new(samples.psalm_of(["O Melchizedek the * word of Melchizedek."]))
  expect desk.screen.contains("2 lines flagged")
  desk.press("w")
  expect desk.screen.contains("Melc - hi - ze - dek")

  desk.press("{key.left}- {key.right.repeat(3)}-{key.right}- ")
  expect desk.screen.contains("Mel - chi - ze - dek")
  desk.press("\r")
  expect desk.screen.contains("O Mel-| chi-ze-dek the")
    and desk.screen.contains("word | of Mel-chi-ze-dek.")
  expect not desk.screen.contains("flagged")
  desk.press("u")
  expect desk.screen.contains("2 lines flagged")
}

test "a guess that isn't accepted isn't used" {
  var desk = Desk.new(samples.psalm_of(["Dóminus * Dóminus"]))
  desk.press("w{key.escape}")
  expect desk.app.dialog is none and desk.screen.contains("2 lines flagged")
}

test "a word can be stressed in one place only" {
  var desk = Desk.new(samples.psalm_of(["I will trust in thee * I will trust in thee"]))
  desk.press("{key.down}{key.right.repeat(4)}w h")
  expect desk.screen.contains("I will | trust in thee *") and desk.screen.contains("^A~G")
  expect desk.app.psalm.taught.is_empty()
}

test "a word is taught in the line after a flex" {
  var desk = Desk.new(samples.psalm_of(["Praise the Lord † I will trust in thee * O my soul"]))
  desk.press("{key.down}{key.right.repeat(2)}w h")
  expect samples.singing(desk.app.psalm, :first) == "I will trust in | thee=^D~C"
}

test "a hyphened word is taught whole, keeps its hyphen's break, and may get another" {
  var desk = Desk.new(samples.psalm_of(["praise him ev-ery"]))
  desk.press("{key.right}w-")
  expect desk.screen.contains("ev - ery")
  desk.press("{key.right.repeat(2)}- {each("h", "\r")}")
  expect samples.singing(desk.app.psalm, :first) == "praise him ev- er | y=^D~C"
}

test "the parts of an unfamiliar word are taught one at a time" {
  var desk = Desk.new(samples.psalm_of(["he is my sal-vation"]))
  desk.press("w\r")
  expect desk.app.psalm.taught.keys() == ["vation"] and desk.screen.contains("sal-| va-tion")
}

fn Desk.stresses(self, id: LineId) -> List<Bool> {
  @app.psalm.line(id).syllables.map(pointed => pointed.syllable.stress is :stressed)
}

type Part = Size where it < 4
type Lessons = List<(Part, Reach)> where it.size <= 5

test "a stress that's set on a hyphened word takes effect there, and on no other word" (
  lessons: Lessons,
) {
  set_time_limit(120s)
  var desk = Desk.new(samples.psalm_of(["no-thing up-on * nothing upon no thing up on"]))
  var here = [true, false, false, true], elsewhere = [true, false, false, true]
  for (part, reach) in lessons {
    desk.press(
      "{key.left.repeat(3)}{key.right.repeat(part)}w {if reach is :here { "h" } else { "\r" }}"
    )
    here[part] = not here[part]
    if reach is :everywhere {
      for at in [part, part ^ 1] { elsewhere[at] = here[at] }
    }

    expect desk.stresses(LineId { role: :first }) == here
    expect desk.stresses(LineId { role: :second }) == elsewhere[..] + [true, true, true, false]
  }
}
