import ./psalm { Psalm }
import ./testing/driver { Desk }
import ./testing/key
import ./testing/samples

test "the screen shows the chant, the pointed verses and the keys" {
  desk = Desk.new(samples.shepherd())
  expect desk.screen.contains("C: ^D (C) (C) ~C  *  C: B C ^A (G) (G) ~G")
  expect desk.screen.contains("The Lord is my | shep-herd; *")
  expect desk.screen.contains("m mark repeats") and desk.screen.contains("q quit")
}

test "a hand-placed mark moves the closing, and can be lifted, undone and redone" {
  var desk = Desk.new(samples.shepherd())
  desk.press("{key.left}^")
  expect desk.screen.contains("The Lord is | my shep-herd;")
  desk.press("|")
  expect desk.screen.contains("The Lord is ‖ my shep-herd;")
  desk.press("x")
  expect desk.app.psalm == samples.shepherd()
  desk.press("uuurr")
  expect desk.screen.contains("The Lord is ‖ my shep-herd;")
  desk.press("|r")
  expect desk.screen.contains("There's nothing to redo.")
}

test "a mark that can't be obeyed stays in its flagged line, which n finds" {
  var desk = Desk.new(samples.shepherd())
  desk.press("n")
  expect desk.screen.contains("No line is flagged.")
  desk.press("{key.left}|{key.down}{key.down}n")
  expect desk.screen.contains("The Lord is ‖ my shepherd;") and desk.highlighted == "my"
  expect desk.screen.contains("1 line flagged") and not desk.screen.contains("No line")
  expect desk.screen.contains("! the hand-placed marks don't fit this chant")
}

test "marks are proposed as a verse is typed" {
  var desk = Desk.new(Psalm.new())
  desk.press("O come, let us sing")
  expect desk.screen.contains("O come, let us | sing")
  expect not desk.screen.contains("missing") and not desk.screen.contains("flagged")
  desk.press(" unto the Lord *\t let us rejoice")
  expect desk.screen.contains("let us sing unto the | Lord *")
    and desk.screen.contains("let | us re-joice")
  desk.press("\rquiet\r\r")
  expect desk.verses() == ["O come, let us sing unto the Lord * let us rejoice", "quiet"]
  expect desk.app.draft is none
}

test "verses are inserted, added and deleted at the cursor" {
  var desk = Desk.new(samples.psalm_of(["two", "four"]))
  desk.press("athree{key.escape}")
  desk.press("{key.up}ione{key.escape}")
  expect desk.verses() == ["one", "two", "three", "four"]
  desk.press("ddddd|^xmn{key.left}{key.down}")
  expect desk.verses().is_empty()
  desk.press("uu")
  expect desk.verses() == ["three", "four"]
}

test "erasing a marked word gives a warning, and typing it again restores the mark" {
  var desk = Desk.new(samples.psalm_of(["Praise the Lord"]))
  desk.press("|e{key.backspace}")
  expect desk.screen.contains("This edit removes 1 hand-placed mark.")
  desk.press("d!\r")
  expect desk.screen.contains("Praise the ‖ Lord!") and desk.app.notice.is_empty()
  desk.press("e{key.erase_word}King\r")
  expect desk.screen.contains("The edit removed 1 hand-placed mark.")
  desk.press("u")
  expect desk.screen.contains("Praise the ‖ Lord!")
}

test "moving a word that was stressed in one place gives a warning" {
  var desk = Desk.new(samples.psalm_of(["I will trust in thee"]))
  desk.press("{key.right.repeat(2)}w he{key.erase_word}{key.erase_word}{key.to_start}In thee ")
  expect desk.screen.contains("This edit removes 1 hand-set reading.")
  desk.press("\r")
  expect desk.screen.contains("The edit removed 1 hand-set reading.")
}

test "a | that's typed or pasted isn't shown as a bar, and she's told" {
  var desk = Desk.new(Psalm.new())
  desk.press(key.paste("The Lord is | my shepherd * can I | lack no|thing\r"))
  expect desk.screen.contains("The Lord is my | shep-herd *")
  expect desk.screen.contains("can | I lack noth-ing")
  expect desk.screen.contains("A typed | is left out.")
}

test "a hyphened word is shown and edited as it was typed" {
  typed = "The Lord is my shep-herd; * therefore can I lack no-thing."
  var desk = Desk.new(samples.psalm_of([typed]))
  expect desk.screen.contains("my | shep-herd; *") and desk.screen.contains("| I lack no-thing.")
  desk.press("e")
  expect desk.screen.contains(typed)
}

test "a line with a second star is counted and found, and keeps its marks" {
  var desk = Desk.new(samples.psalm_of(["Praise the Lord * O my soul praise his holy name."]))
  desk.press("{key.down}|e{key.left.repeat(21)}* \r{key.up}n")
  expect desk.screen.contains("1 line flagged") and desk.screen.contains("a verse has only one *")
  expect desk.screen.contains("O my soul * praise his ‖ holy name.") and desk.highlighted == "ho"
}

test "the arrows, n and the count of flags take a flex line as a line of its own" {
  var desk = Desk.new(samples.psalm_of([samples.wings]))
  expect desk.highlighted == "wings," and desk.screen.contains("his | wings, †")
  desk.press("{key.right}{key.left}|{key.down}")
  expect desk.highlighted == "feath-" and desk.screen.contains("1 line flagged")
  desk.press("{key.left.repeat(20)}|{key.down}")
  expect desk.screen.contains("2 lines flagged")
  desk.press("n")
  expect desk.highlighted == "his"
  desk.press("n")
  expect desk.highlighted == "and"
}

test "a word is taught in the line after a flex" {
  var desk = Desk.new(samples.psalm_of(["Praise the Lord † I will trust in thee * O my soul"]))
  desk.press("{key.down}{key.right.repeat(2)}w h")
  expect samples.singing(desk.app.psalm, :first) == "I will trust in | thee=^D~C"
}

test "a paste that removes a mark says how to undo it from the next verse's box" {
  var desk = Desk.new(samples.psalm_of(["Praise the Lord"]))
  desk.press("|e{key.paste("s\r")}")
  expect desk.screen.contains("The edit removed 1 hand-placed mark. Undo it with Esc and then u.")
  desk.press(key.escape)
  desk.press("u")
  expect desk.screen.contains("Praise the ‖ Lord")
}

test "one warning names both a lost mark and a lost reading, and one undo brings both back" {
  var desk = Desk.new(samples.psalm_of(["I will trust in thee * O my soul"]))
  desk.choose("thee")
  desk.press("w h^")
  marked = desk.app.psalm
  desk.press("e{key.left.repeat(" * O my soul".size)}{key.erase_word}")
  lost = "1 hand-placed mark and 1 hand-set reading"
  expect desk.app.notice == "This edit removes {lost}. Undo it afterward with u."
  desk.press("\r")
  expect desk.app.notice == "The edit removed {lost}. Undo it with u."
  desk.press("u")
  expect desk.app.psalm == marked
}
