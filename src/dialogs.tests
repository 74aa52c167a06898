import ./driver { Desk, down, escape, left, right }
import ./samples

test "an unfamiliar word is taught once, starting from a guess" {
  var desk = Desk.new(samples.psalm_of(["O Melchizedek the * word of Melchizedek."]))
  expect desk.screen.contains("2 lines flagged")
  desk.press("w")
  expect desk.screen.contains("Melc - hi - ze - dek")

  desk.press("{left}- {right.repeat(3)}-{right}- ")
  expect desk.screen.contains("Mel - chi - ze - dek")
  desk.press("\r")
  expect desk.screen.contains("O Mel-| chi-ze-dek the")
    and desk.screen.contains("word | of Mel-chi-ze-dek.")
  expect not desk.screen.contains("flagged")
  desk.press("u")
  expect desk.screen.contains("2 lines flagged")
}

test "a guess that isn't accepted isn't used" {
  var desk = Desk.new(samples.psalm_of(["Dóminus * Dóminus"]))
  desk.press("w{escape}")
  expect desk.app.dialog is none and desk.screen.contains("2 lines flagged")
}

test "a word can be stressed in one place only" {
  var desk = Desk.new(samples.psalm_of(["I will trust in thee * I will trust in thee"]))
  desk.press("{down}{right.repeat(4)}w h")
  expect desk.screen.contains("I will | trust in thee *") and desk.screen.contains("^A~G")
  expect desk.app.psalm.taught.is_empty()
}
