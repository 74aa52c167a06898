// A verse that has a second star.
import server/scenarios { run_command, write_file }
import ./chant { Role }
import ./psalm { LineId }
import ./word
import ./testing/drawn { DrawnPsalm }
import ./testing/driver { Desk }
import ./testing/key
import ./testing/machine { with_desk }
import ./testing/samples { stray_star }

test "a second star flags its half, and leaves the other pointed" {
  source = samples.psalm_of(["Praise the Lord * O my soul * praise his holy name."])
  expect samples.singing(source, :first) == "Praise the | Lord=^D~C"
  expect samples.singing(source, :second) == stray_star
  expect samples.sing("O my soul, praise his holy name.")
    == "O my soul, praise his | ho=B ly=C name.=^A~G"
}

test "wherever a second star is typed, it's flagged" {
  typed = "12 (O praise) the Lord * “no-thing” is, like him."
  at = each(0..=word.letters(typed).size)
  letters = word.letters(typed)
  source = samples.psalm_of(["{letters[..at].join("")}{each("*", " * ")}{letters[at..].join("")}"])
  expect samples.singing(source) == stray_star
  expect samples.sing(each("*", "* *", "… *")) == stray_star
}

test "a stray star is the reason that's given, whatever else is wrong with its line" (
  drawn_psalm: DrawnPsalm,
  position: u8,
) {
  var source = drawn_psalm.build()
  for role in Role.all {
    if source.verses.is_empty() or source.words(LineId { role }).is_empty() { continue }
    source.verses[0].edit_value(each => {
      edit words = each.line(role)
      words[position % words.size].after.add("*")
    })

    expect samples.singing(source, role) == stray_star
  }
}

test "a line with a second star is counted and found, and keeps its marks" {
  var desk = Desk.new(samples.psalm_of(["Praise the Lord * O my soul praise his holy name."]))
  desk.press("{key.down}|e{key.left.repeat(21)}* \r{key.up}n")
  expect desk.screen.contains("1 line flagged") and desk.screen.contains("a verse has only one *")
  expect desk.screen.contains("O my soul * praise his ‖ holy name.") and desk.highlighted == "ho"
}

test "--print says that a second star is a flag" with scenarios {
  with_desk(() => {
    verse = "Praise the Lord * O my soul * praise his holy name."
    write_file("103.json", samples.psalm_of([verse]).to_json())
    printed = run_command("103.json --print")
    expect printed.exit_code == 3 and printed.stdout.contains("! a verse has only one *")
  })
}
