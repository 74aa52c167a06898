// A chant, and the notation in which a director describes it.
//
// A pattern is written as its reciting note, a colon, and the notes of its closing, as in
// `C: B C ^A (G) ~G`. A pitch is only a label, so `Bb`, `sol` and the pair `GA` all serve.
import unicode

// An accented or a plain note always takes one syllable. The other two take one if there's one left
// for them. If there isn't, a spare note is left out, and a slurred note joins the syllable before.
pub table NoteKind | needs_syllable: Bool | prefix: Str | suffix: Str {
  accented         | true                 | "^"         | ""
  spare            | false                | "("         | ")"
  slurred          | false                | "~"         | ""
  plain            | true                 | ""          | ""
}

pub data Note { kind: NoteKind, pitch: Text }

// The music for one half of a verse.
pub data Pattern { reciting_pitch: Text, closing: List<Note> }
  where closing.any(note => note.kind is :accented)

// Whether it has an accent, and always has a syllable for a slurred note to join. `Pattern.parse`
// makes no other closing, but a file that was edited by hand may hold one.
pub fn is_singable(closing: [Note]) -> Bool {
  claim result
    == ((any note in closing { note.kind is :accented }) and every n, note in closing {
      if note.kind is :slurred {
        any earlier in 0..n { closing[earlier].kind is :accented | :plain }
      }
    })

  first = closing.find_where(note => note.kind is not :spare) else return false
  closing[first].kind.needs_syllable and closing.any(note => note.kind is :accented)
}

pub type Side = first | second

// Which of a verse's lines this is, and so which closing it's sung to. Only a first half that's
// divided has a flex line.
pub table Role | side: Side {
  flex         | :first
  first        | :first
  second       | :second
}

// A closing like a pattern's, or nothing if the chant has no flex.
pub type Flex = List<Note> where it.is_empty() or it.any(note => note.kind is :accented)

pub data Chant {
  name: Text,
  first: Pattern,
  second: Pattern,
  intonation: List<Text> = [],  // The pitches of its opening notes, which are all plain.
  flex: Flex = [],
}

pub type PatternError =
  | no_reciting_note
  | not_a_note(Text)
  | no_accent
  | nothing_to_slur_from
  | not_plain(Text)

pub fn PatternError.message(self) -> Text {
  match self {
    :no_reciting_note => "begin with the reciting note and a colon, as in C: ^D C"
    :not_a_note(written) => "{written} isn't a note. Write G, ^G, (G) or ~G"
    :no_accent => "mark at least one note as accented, as in ^D"
    :nothing_to_slur_from => "a slurred note needs a plain or accented note before it"
    :not_plain(written) => "{written} isn't a plain note, such as G"
  }
}

fn is_pitch(text: Str) -> Bool {
  not text.is_empty()
    and text.chars.all(
      char => unicode.is_letter(char) or char.is_digit() or char is '#' | '♯' | '♭'
    )
}

fn parse_note(written: Str) -> Note {
  for kind in NoteKind.all {
    rest = written.strip_prefix(kind.prefix) else continue
    pitch = rest.strip_suffix(kind.suffix) else continue
    if is_pitch(pitch) { return Note { kind, pitch } }
  }

  fail PatternError.not_a_note(written)
}

pub fn Pattern.parse(written: Str) -> Pattern {
  (head, some(tail)) = written.cut(':') else fail PatternError.no_reciting_note
  if not is_pitch(head.trim()) { fail PatternError.no_reciting_note }

  Pattern { reciting_pitch: head.trim(), closing: parse_closing(tail) }
}

pub fn parse_flex(written: Str) -> Flex {
  if written.is_blank() { [] } else { parse_closing(written) }
}

pub fn parse_intonation(written: Str) -> List<Text> {
  var pitches = List<Text>()
  for word in written.words() {
    if not is_pitch(word) { fail PatternError.not_plain(word) }
    pitches.push(word)
  }

  pitches
}

fn parse_closing(written: Str) -> List<Note> {
  var closing = List<Note>()
  for word in written.words() {
    note = parse_note(word)
    if note.kind is :slurred and not closing.any(earlier => earlier.kind.needs_syllable) {
      fail PatternError.nothing_to_slur_from
    }

    closing.push(note)
  }

  if not closing.any(note => note.kind is :accented) { fail PatternError.no_accent }
  closing
}

pub fn notation_of(closing: [Note]) -> Text {
  closing.map(note => "{note.kind.prefix}{note.pitch}{note.kind.suffix}").join(" ")
}

pub fn Pattern.notation(self) -> Text { "{@reciting_pitch}: {notation_of(@closing)}" }

pub fn Chant.notation(self) -> Text { "{@first.notation()}  *  {@second.notation()}" }

pub fn Chant.closing(self, role: Role) -> [Note] {
  if role is :flex { @flex } else { @pattern(role.side).closing }
}

pub fn Chant.pattern(self, side: Side) -> read Pattern {
  match side {
    :first => @first
    :second => @second
  }
}

fn tone(name: Str, intonation: Str, flex: Str, first: Str, second: Str) -> Chant {
  (Chant {
    name,
    first: Pattern.parse(first),
    second: Pattern.parse(second),
    intonation: parse_intonation(intonation),
    flex: parse_flex(flex),
  }) catch _ {
    panic("a built-in tone is written wrongly")
  }
}

// Gregorian psalm tones, adapted to English. Its stresses can be side by side or far apart, so the
// note after each accent is slurred, and there's a second spare note.
pub const tones: List<Chant> = [
  tone("Tone 8G", "G A", "^C (A) (A) ~A", "C: ^D (C) (C) ~C", "C: B C ^A (G) (G) ~G"),
  tone(
    "Tone 1g",
    "F GA",
    "^A (G) (G) ~G",
    "A: ^Bb (A) (A) ~A ^G (A) (A) ~A",
    "A: G F ^GA (G) (G) ~G",
  ),
  tone("Tone 2", "C D", "^F (D) (D) ~D", "F: ^G (F) (F) ~F", "F: E ^C (D) (D) ~D"),
  tone("Tone 5", "F A", "^C (A) (A) ~A", "C: ^D (C) (C) ~C", "C: ^D (B) (B) ~B ^C (A) (A) ~A"),
  tone("Tone 6", "F GA", "^A (G) (G) ~G", "A: G ^A (F) (F) ~F", "A: F GA ^G (F) (F) ~F"),
  tone(
    "Tone 7a",
    "CB CD",
    "^D (C) (C) ~C",
    "D: ^F (E) (E) ~E ^D (E) (E) ~E",
    "D: ^E (D) (D) ~D ^C (C) (C) ~BA",
  ),
]
