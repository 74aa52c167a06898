// Generated psalms, with hand marks, taught words and the director's own chants.
import ../chant { Chant, Note, NoteKind, Pattern, Side }
import ../intonation { Intoned }
import ../psalm { Psalm }
import ../word { Mark, MarkKind, Reading }
import ./samples

// The words are in lower case and the pitches have capitals, so that a sheet's rows can be told
// apart.
pub table Term | text: Str {
  the          | "the"
  o            | "o"
  lord         | "lord,"
  go           | "go"
  strength     | "“strength!” —"
  salvation    | "salvation"
  everlasting  | "(everlasting)"
  mercy        | "mercy"
  evil         | "evil"
  hyphenated   | "loving-kindness"
  in_parts     | "no-thing"
  breath       | "(breath) †"
  tight        | "†glory"
  greek        | "σοφία"
  combining    | "do\u{301}minus"
  wide         | "詩篇"
  unspaced     | "耶和華是我的牧者我必不致缺乏他使我躺臥在青草地上"
}

pub table Pitch | name: Str {
  e             | "E"
  g             | "G"
  sharp         | "F♯"
  pair          | "GA"
  melisma       | "ABCDEFGFEDCBA"
}

pub type Few = Size where it < 6
pub data DrawnReading { breaks: List<Few>, stresses: List<Few> }

// A closing is an accent with a few notes on each side.
pub type Notes = List<(NoteKind, Pitch)> where it.size <= 3
pub type Pitches = List<Pitch> where it.size <= 4

pub type DrawnChant =
  | tone(Few)
  | own((Notes, Notes), (Notes, Notes), intonation: Pitches, flex: (Notes, Notes)?)

pub type Override = mark(MarkKind, Few) | teach(DrawnReading) | teach_here(DrawnReading)

// An override's word is counted from the end, so that the closing can often obey it.
pub type Terms = List<Term> where it.size <= 12
pub type Overrides = List<(Few, Override)> where it.size <= 3
pub data DrawnHalf { terms: Terms, overrides: Overrides }
pub data DrawnPsalm { verses: List<[DrawnHalf; 2]>, chant: DrawnChant, intoned: Intoned }

fn DrawnReading.build(self) -> Reading {
  Reading { breaks: @breaks.map(at => Size(at)), stresses: @stresses.map(at => Size(at)) }
}

fn pattern_of(around: (Notes, Notes)) -> Pattern {
  notes = around.0 + [(NoteKind.accented, Pitch.g)] + around.1
  Pattern {
    reciting_pitch: "C",
    closing: notes.map(((kind, pitch)) => Note { kind, pitch: pitch.name }),
  }
}

pub fn DrawnPsalm.build(self) -> Psalm {
  texts = @verses.map(
    halves => halves.map(half => half.terms.map(term => term.text).join(" ")).join(" * ")
  )
  var built = samples.psalm_of(texts.map(text => text[..]))
  built.intoned = @intoned
  built.choose_chant(match @chant {
    :tone(at) => chant.tones[at]
    :own(first, second, pitches, flex) => Chant {
      name: "Ours",
      first: pattern_of(first),
      second: pattern_of(second),
      intonation: pitches.map(pitch => copy pitch.name),
      flex: if flex is some(around) { pattern_of(around).closing } else { [] },
    }
  })

  for at, halves in @verses {
    var whole = built.verses[at].value
    for side in Side.all {
      edit words = whole.half(side)
      if words.is_empty() { continue }
      for (from_end, override) in halves[Int(side)].overrides {
        edit subject = words[words.size - 1 - from_end % words.size]
        match override {
          :mark(kind, letter) =>
            subject.place_mark(Mark { kind, letter: letter % subject.letter_count() })
          :teach(reading) => built.taught[subject.key()] = reading.build()
          :teach_here(reading) => subject.own_reading = reading.build()
        }
      }
    }

    built.verses[at] = Frozen.of(whole)
  }

  built
}
