// Sets a chant's opening notes on a line that has been pointed. They only get the syllables that
// its closing has left.
import ./chant { Note }
import ./pointing { Line, Pointed }

// Which of a psalm's verses are intoned.
pub type Intoned = no_verse | first_verse | every_verse

pub table Intoned.next(self) -> Intoned {
  :no_verse    => :first_verse
  :first_verse => :every_verse
  :every_verse => :no_verse
}

pub fn Intoned.includes(self, verse: Size) -> Bool {
  self is :every_verse or (self is :first_verse and verse == 0)
}

pub fn intone(take line: Line, pitches: [Text]) -> Line {
  spec plain = old line
  claim result.syllables.size == plain.syllables.size
  claim every at, pointed in result.syllables { pointed.syllable == plain.syllables[at].syllable }
  claim if plain.flag is not none or pitches.is_empty() { result == plain }

  // It flags a line just when it reaches an unfamiliar word before the bar, and names that word.
  claim if plain.flag is none {
    (result.flag is none) == every at, pointed in plain.syllables {
      not (is_reached(plain, pitches, at) and pointed.syllable.stress is :unknown)
    }
  }

  claim if plain.flag is none and result.flag is some(flag) {
    pointing.has_only_hand_marks(result.syllables) and any at, pointed in plain.syllables {
      is_reached(plain, pitches, at)
        and pointed.syllable.stress is :unknown
        and flag == :unfamiliar(pointed.syllable.word_index)
    }
  }

  // Otherwise it's sung whole, a note to a syllable from the start, just when all of it comes
  // before the bar. No bar or accent moves, and no other syllable's notes change.
  claim if result.flag is none {
    every at, pointed in result.syllables {
      pointed.has_bar == plain.syllables[at].has_bar
        and pointed.has_accent == plain.syllables[at].has_accent
        and if at < pitches.size and is_reached(plain, pitches, pitches.size - 1) {
          pointed.notes is [only] and only.kind is :plain and only.pitch == pitches[at]
        } else {
          pointed.notes == plain.syllables[at].notes
        }
    }
  }

  if line.flag is not none { return line }

  bar = line.syllables.find_where(pointed => pointed.has_bar)
    else panic("a line that isn't flagged has a bar")
  reached = line.syllables[..min(pitches.size, bar)]
  if reached.first_where(pointed => pointed.syllable.stress is :unknown) is some(unfamiliar) {
    syllables = line.syllables.map(pointed => pointed.syllable)
    return pointing.flagged_line(syllables, :unfamiliar(unfamiliar.syllable.word_index))
  }

  if pitches.size <= bar {
    for at, pitch in pitches { line.syllables[at].notes = [Note { kind: :plain, pitch }] }
  }

  line
}

// Whether the intonation has a note for this syllable, and no bar comes first.
pub spec fn is_reached(line: Line, pitches: [Text], at: Int) -> Bool {
  0 <= at < min(pitches.size, line.syllables.size)
    and every earlier in 0..=at { not line.syllables[earlier].has_bar }
}
