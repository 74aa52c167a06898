import ./testing/driver { Desk }
import ./testing/samples

test "the screen shows the chant, the pointed verses and the keys" {
  desk = Desk.new(samples.shepherd())
  expect desk.screen.contains("C: ^D (C) (C) ~C  *  C: B C ^A (G) (G) ~G")
  expect desk.screen.contains("The Lord is my | shep-herd; *")
  expect desk.screen.contains("m mark repeats") and desk.screen.contains("q quit")
}
