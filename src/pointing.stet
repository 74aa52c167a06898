// Points one half of a verse: says what each syllable is sung to, or why the line can't be sung.
import ./chant { Note, is_singable }
import ./fit { is_fitting }
import ./lexicon { Readings }
import ./word { Syllable, Word }

pub type Flag =
  | empty
  | unsingable_chant
  | unfamiliar(word_index: Size)
  | too_short(needed: Size)
  | hand_marks_conflict
  | stresses_conflict

// The marks here are those that are shown, whether proposed or placed by hand. `notes` is empty for
// a syllable that's recited, and throughout a line that's flagged.
pub data Pointed { syllable: Syllable, has_bar: Bool, has_accent: Bool, notes: List<Note> = [] }

pub data Line { syllables: List<Pointed>, flag: Flag? = none }

pub fn syllables_of(words: [Word], taught: Readings) -> List<Syllable> {
  var syllables = List<Syllable>()
  for word_index, each in words {
    syllables.append(each.syllables(lexicon.reading_of(each, taught), word_index))
  }

  syllables
}

pub fn point(syllables: [Syllable], closing: [Note]) -> Line {
  // Every syllable is there once, and in order.
  claim result.syllables.size == syllables.size
  claim every at, pointed in result.syllables { pointed.syllable == syllables[at] }

  // Neither an accent's mark nor its note is proposed for an unstressed syllable.
  claim every pointed in result.syllables {
    if pointed.has_accent or any note in pointed.notes { note.kind is :accented } {
      pointed.syllable.stress is :stressed or pointed.syllable.has_hand_accent
    }
  }

  // A line is flagged just when there's no way to fit it.
  claim (result.flag is none)
    == (is_singable(closing) and any starts: List<Size> { is_fitting(syllables, closing, starts) })

  // Hand marks always show, and a flagged line has no others.
  claim every pointed in result.syllables {
    (if pointed.syllable.has_hand_bar { pointed.has_bar })
      and (if pointed.syllable.has_hand_accent { pointed.has_accent })
  }

  claim if result.flag is not none {
    every pointed in result.syllables {
      pointed.has_bar == pointed.syllable.has_hand_bar
        and pointed.has_accent == pointed.syllable.has_hand_accent
    }
  }

  // Unless it's warned, the choir is never told to leave the reciting note in two places.
  claim if result.flag is none {
    every at, one in result.syllables {
      every other in 0..at { not (one.has_bar and result.syllables[other].has_bar) }
    }
  }

  // Each syllable is either recited or has closing notes, and the bar couldn't be any later.
  claim every bar, one in result.syllables {
    if result.flag is none and one.has_bar {
      every at, pointed in result.syllables { pointed.notes.is_empty() == (at < bar) }
        and every other: List<Size> {
          if is_fitting(syllables, closing, other) { other[0] <= bar }
        }
    }
  }

  fitting = if is_singable(closing) { fit.latest(syllables, closing) } else { none }
  starts = fitting else {
    marked = syllables.map(syllable => Pointed {
      syllable,
      has_bar: syllable.has_hand_bar,
      has_accent: syllable.has_hand_accent,
    })

    return Line { syllables: marked, flag: why_unfit(syllables, closing) }
  }

  Line { syllables: List.filled_by(syllables.size, at => sung(syllables, closing, starts, at)) }
}

fn sung(syllables: [Syllable], closing: [Note], starts: [Size], at: Size) -> Pointed {
  proved require is_fitting(syllables, closing, starts) and at < syllables.size
  claim result.syllable == syllables[at] and result.has_bar == (at == starts[0])
  claim result.notes.is_empty() == (at < starts[0])
  claim result.has_accent == any note in result.notes { note.kind is :accented }
  claim if result.has_accent {
    syllables[at].stress is :stressed or syllables[at].has_hand_accent
  }

  claim if syllables[at].has_hand_accent { result.has_accent }

  var notes = List<Note>()
  for n, note in closing {
    invariant notes.is_empty() == not (starts[0] <= at < starts[n])
    invariant starts[0] <= starts[n]
    invariant if syllables[at].has_hand_accent and notes.size > 0 { notes[0].kind is :accented }

    if starts[n + 1] != at + 1 { continue }
    if starts[n] == at {
      notes.push(note)
    } else if note.kind is :slurred and not notes.is_empty() {
      // A spare note gives up its syllable sooner than be slurred from.
      if notes[0].kind is :spare { notes.clear() }
      notes.push(note)
    }
  }

  has_accent = notes.any(note => note.kind is :accented)
  Pointed { syllable: syllables[at], has_bar: at == starts[0], has_accent, notes }
}

// Names what the director should look at first.
fn why_unfit(syllables: [Syllable], closing: [Note]) -> Flag {
  if syllables.is_empty() { return :empty }
  if not is_singable(closing) { return :unsingable_chant }

  in_reach = syllables.last_items(closing.size)
  if in_reach.last_where(syllable => syllable.stress is :unknown) is some(unknown) {
    return :unfamiliar(unknown.word_index)
  }

  needed = closing.count(note => note.kind.needs_syllable)
  if syllables.size < needed { return :too_short(needed) }

  has_marks = syllables.any(syllable => syllable.has_hand_bar or syllable.has_hand_accent)
  if has_marks { :hand_marks_conflict } else { :stresses_conflict }
}

pub fn Flag.message(self, words: [Word]) -> Text {
  match self {
    :empty => "half of the verse is missing: put * between its halves"
    :unsingable_chant => "this chant has a slurred note with no note to join"
    :unfamiliar(word_index) => "\"{words[word_index].spelling}\" needs its syllables and stresses"
    :too_short(needed) => "too short: the closing needs {needed} syllables"
    :hand_marks_conflict => "the hand-placed marks don't fit this chant"
    :stresses_conflict => "the stresses don't fit this chant"
  }
}
