test "a pattern has a reciting note and four kinds of closing note" {
  pattern = Pattern.parse(" sol :F#  ^GA (B♭) ~g ")
  expect pattern.reciting_pitch == "sol"
  expect pattern.closing == [
    Note { kind: :plain, pitch: "F#" },
    Note { kind: :accented, pitch: "GA" },
    Note { kind: :spare, pitch: "B♭" },
    Note { kind: :slurred, pitch: "g" },
  ]
  expect pattern.notation() == "sol: F# ^GA (B♭) ~g"
}

test "a mistake in a pattern is named" {
  expect Pattern.parse(each("", "^D C", ": ^D C", "C D: ^D")) fails :no_reciting_note
  expect Pattern.parse(each("C:", "C: D (C) C")) fails :no_accent
  expect Pattern.parse(each("C: ~D ^C", "C: (D) ~D ^C")) fails :nothing_to_slur_from

  bad = each("^", "(C", "C)", "()", "^(C)", "^^C")
  expect Pattern.parse("C: ^D {bad}") fails :not_a_note(_)
}

test "each built-in tone reads back from its notation" {
  pattern = tones[each(0..tones.size)].pattern(each(Side.all))
  expect Pattern.parse(pattern.notation()) == pattern
}

test "a director may describe just those closings that can be sung" (kinds: List<NoteKind>) {
  closing = kinds.map(kind => Note { kind, pitch: "G" })
  written = "C: {kinds.map(kind => "{kind.prefix}G{kind.suffix}").join(" ")}"
  if is_singable(closing) {
    expect Pattern.parse(written).closing == closing
  } else {
    expect Pattern.parse(written) fails :no_accent | :nothing_to_slur_from
  }
}

test "each built-in tone has its intonation and its flex" {
  expect tones.map(tone => "{tone.name}: {tone.intonation.join(" ")}, {notation_of(tone.flex)}")
    == [
      "Tone 8G: G A, ^C (A) (A) ~A",
      "Tone 1g: F GA, ^A (G) (G) ~G",
      "Tone 2: C D, ^F (D) (D) ~D",
      "Tone 5: F A, ^C (A) (A) ~A",
      "Tone 6: F GA, ^A (G) (G) ~G",
      "Tone 7a: CB CD, ^D (C) (C) ~C",
    ]
}

test "an intonation has only plain notes, or none" {
  expect parse_intonation(" sol  F♯ GA ") == ["sol", "F♯", "GA"]
  expect parse_intonation(each("", " ")).is_empty()
  expect parse_intonation("G {each("^A", "(A)", "~A", "A:")}") fails :not_plain(_)
}

test "a flex is blank, or else a closing that can be sung" (kinds: List<NoteKind>) {
  closing = kinds.map(kind => Note { kind, pitch: "G" })
  written = " {notation_of(closing)}"
  if closing.is_empty() or is_singable(closing) {
    expect parse_flex(written) == closing
  } else {
    expect parse_flex(written) fails :no_accent | :nothing_to_slur_from
  }
}
