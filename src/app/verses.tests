// Adding, typing and deleting verses.
import ../testing/driver { Desk }
import ../testing/key
import ../testing/samples

test "marks are proposed as a verse is typed" {
  var desk = Desk.new(Psalm.new())
  desk.press("O come, let us sing")
  expect desk.screen.contains("O come, let us | sing")
  expect not desk.screen.contains("missing") and not desk.screen.contains("flagged")
  desk.press(" unto the Lord *\t let us rejoice")
  expect desk.screen.contains("let us sing unto the | Lord *")
    and desk.screen.contains("let | us re-joice")
  desk.press("\rquiet\r\r")
  expect desk.verses() == ["O come, let us sing unto the Lord * let us rejoice", "quiet"]
  expect desk.app.draft is none
}

test "verses are inserted, added and deleted at the cursor" {
  var desk = Desk.new(samples.psalm_of(["two", "four"]))
  desk.press("athree{key.escape}")
  desk.press("{key.up}ione{key.escape}")
  expect desk.verses() == ["one", "two", "three", "four"]
  desk.press("ddddd|^xmn{key.left}{key.down}")
  expect desk.verses().is_empty()
  desk.press("uu")
  expect desk.verses() == ["three", "four"]
}
