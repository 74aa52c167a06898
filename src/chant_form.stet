// A chant that's being described, as the director has typed it so far.
import ./chant { Chant, Pattern }
import ./psalm { Psalm }
import ./word

// `replaces` is the position of the own chant that this revises, or none for a new one.
pub data ChantForm {
  name: Text,
  first: Text,
  second: Text,
  intonation: Text,
  flex: Text,
  replaces: Size?,
}

pub data Mistake { message: Text }

pub fn ChantForm.starting_from(model: Chant) -> ChantForm {
  ChantForm {
    name: "",
    first: model.first.notation(),
    second: model.second.notation(),
    intonation: model.intonation.join(" "),
    flex: chant.notation_of(model.flex),
    replaces: none,
  }
}

// Revises the chant at this position in `Psalm.chants`. A built-in tone is copied instead.
pub fn ChantForm.revising(source: Psalm, at: Size) -> ChantForm {
  model = source.chants()[at]
  fresh = ChantForm.starting_from(model)
  if at < source.own_chants.size {
    ChantForm { ..fresh, name: model.name, replaces: at }
  } else {
    fresh
  }
}

pub fn ChantForm.to_chant(self, source: Psalm) -> Chant {
  first = Pattern.parse(@first) catch e { fail Mistake { message: "First half: {e.message()}" } }
  second = Pattern.parse(@second) catch e { fail Mistake { message: "Second half: {e.message()}" } }
  intonation = chant.parse_intonation(@intonation) catch e {
    fail Mistake { message: "Intonation: {e.message()}" }
  }

  flex = chant.parse_flex(@flex) catch e { fail Mistake { message: "Flex: {e.message()}" } }
  name = word.tidy(@name)
  if name.is_empty() { fail Mistake { message: "Give the chant a name" } }
  if source.chants().find_where(other => other.name == name) is some(at) and @replaces != at {
    fail Mistake { message: "Another chant has that name" }
  }

  Chant { name, first, second, intonation, flex }
}
