// Points one line of a verse: says what each syllable is sung to, or why the line can't be sung.
import ./chant { Note, is_singable }
import ./fit { is_fitting }
import ./hyphens
import ./lexicon { Readings }
import ./word { Syllable, Word, is_marked_as, is_read_as }

// A reason for a flag that isn't in the line's syllables.
pub table Obstacle | message: Str {
  stray_star       | "a verse has only one *, so remove this one or begin another verse"
  stray_dagger     | "a verse may have one †, and only between the words of its first half"
  no_flex          | "this chant has no flex"
}

pub type Flag =
  | blocked(Obstacle)
  | empty
  | unsingable_chant
  | unfamiliar(word_index: Size)
  | too_short(needed: Size)
  | hand_marks_conflict
  | stresses_conflict

// The marks here are those that are shown, whether proposed or placed by hand. `notes` is empty for
// a syllable that's recited, and throughout a line that's flagged. Any before the bar are an
// intonation's.
pub data Pointed { syllable: Syllable, has_bar: Bool, has_accent: Bool, notes: List<Note> = [] }

pub data Line { syllables: List<Pointed>, flag: Flag? = none }

// Whether the syllables take in every letter of every word, once and in order.
pub spec fn spell_out(syllables: [Syllable], letter_counts: [Size]) -> Bool {
  last = syllables.last() else return letter_counts.size == 0
  begins_word(syllables[0], 0)
    and last.word_index == letter_counts.size - 1
    and ends_word(last, letter_counts)
    and every at in 1..syllables.size { follows(syllables[at], syllables[at - 1], letter_counts) }
    and every syllable in syllables {
      letter_counts.get(syllable.word_index) is some(count)
        and syllable.span.end <= count
        and (syllable.span.start < syllable.span.end or count == 0)
    }
}

pub spec fn begins_word(syllable: Syllable, word_index: Int) -> Bool {
  syllable.word_index == word_index and syllable.span.start == 0
}

pub spec fn ends_word(syllable: Syllable, letter_counts: [Size]) -> Bool {
  letter_counts.get(syllable.word_index) == syllable.span.end
}

pub spec fn follows(next: Syllable, previous: Syllable, letter_counts: [Size]) -> Bool {
  (next.word_index == previous.word_index and next.span.start == previous.span.end)
    or (ends_word(previous, letter_counts) and begins_word(next, previous.word_index + 1))
}

pub spec fn is_before(one: Syllable, other: Syllable) -> Bool {
  one.word_index < other.word_index
    or (one.word_index == other.word_index and one.span.end <= other.span.start)
}

pub fn syllables_of(words: [Word], taught: Readings) -> List<Syllable> {
  claim spell_out(result, words.map(each => each.letter_count()))
  claim every syllable in result {
    words.get(syllable.word_index) is some(own)
      and is_read_as(syllable, hyphens.readings_of(words, taught)[syllable.word_index])
      and is_marked_as(syllable, own.marks)
  }

  claim every word_index, each in words {
    every letter in 0..each.letter_count() {
      any syllable in result {
        syllable.word_index == word_index and syllable.span.has(letter)
      }
    }
  }

  claim every at, later in result {
    every before in 0..at { is_before(result[before], later) }
  }

  readings = hyphens.readings_of(words, taught)
  var syllables = List<Syllable>()
  for word_index, each in words {
    invariant spell_out(syllables, words[..word_index].map(done => done.letter_count()))

    syllables.append(each.syllables(readings[word_index], word_index))
  }

  spec counts = words.map(each => each.letter_count())
  prove every at in 0..syllables.size { is_in_turn(syllables, counts, at) } by {
    stays_in_turn(syllables, counts, at)
  }

  prove if syllables.size > 0 { is_in_turn(syllables, counts, syllables.size - 1) }
  syllables
}

// Whether this syllable comes after all the earlier ones, and no letter has been skipped to reach
// it.
spec fn is_in_turn(syllables: [Syllable], letter_counts: [Size], at: Int) -> Bool {
  current = syllables.get(at) else return false
  (every before in 0..at { is_before(syllables[before], current) })
    and every word_index, count in letter_counts {
      every letter in 0..count {
        if word_index < current.word_index
            or (word_index == current.word_index and letter < current.span.end) {
          any syllable in syllables {
            syllable.word_index == word_index and syllable.span.has(letter)
          }
        }
      }
    }
}

proof fn stays_in_turn(syllables: [Syllable], letter_counts: [Size], at: Int) {
  require spell_out(syllables, letter_counts), 0 <= at < syllables.size
  claim is_in_turn(syllables, letter_counts, at)

  if at > 0 { stays_in_turn(syllables, letter_counts, at - 1) }
}

pub fn point(syllables: [Syllable], closing: [Note], obstacle: Obstacle? = none) -> Line {
  // Every syllable is there once, and in order.
  claim result.syllables.size == syllables.size
  claim every at, pointed in result.syllables { pointed.syllable == syllables[at] }

  // Neither an accent's mark nor its note is proposed for an unstressed syllable.
  claim every pointed in result.syllables {
    if pointed.has_accent or any note in pointed.notes { note.kind is :accented } {
      pointed.syllable.stress is :stressed or pointed.syllable.has_hand_accent
    }
  }

  // A line is flagged just when it has an obstacle, or there's no way to fit it.
  claim (result.flag is none)
    == (obstacle is none
      and is_singable(closing)
      and any starts: List<Size> { is_fitting(syllables, closing, starts) })
  claim every reason: Obstacle { (result.flag == :blocked(reason)) == (obstacle == reason) }

  // Hand marks always show, and a flagged line has no others.
  claim every pointed in result.syllables {
    (if pointed.syllable.has_hand_bar { pointed.has_bar })
      and (if pointed.syllable.has_hand_accent { pointed.has_accent })
  }

  claim if result.flag is not none { has_only_hand_marks(result.syllables) }

  // Unless it's warned, the choir is never told to leave the reciting note in two places.
  claim if result.flag is none {
    every at, one in result.syllables {
      every other in 0..at { not (one.has_bar and result.syllables[other].has_bar) }
    }
  }

  // Each syllable is either recited or has closing notes, and the bar couldn't be any later.
  claim every bar, one in result.syllables {
    if result.flag is none and one.has_bar {
      every at, pointed in result.syllables { pointed.notes.is_empty() == (at < bar) }
        and every other: List<Size> {
          if is_fitting(syllables, closing, other) { other[0] <= bar }
        }
    }
  }

  // The accents are worked back from the last stresses: no way to fit the line has a later one.
  claim if result.flag is none {
    fit.latest(syllables, closing) is some(starts) and every n, note in closing {
      if note.kind is :accented { result.syllables.get(starts[n])?.has_accent == true }
    }
  }

  // A line that isn't flagged has a bar and an accent, and the choir sings its whole closing.
  claim if result.flag is none {
    (any pointed in result.syllables { pointed.has_bar })
      and (any pointed in result.syllables { pointed.has_accent })
      and omits_only_spares(notes_of(result.syllables), closing)
      and every pointed in result.syllables { is_one_note_or_slur(pointed) }
  }

  // So, spare notes aside, the choir hears the very tune that was described.
  claim if result.flag is none { tune_of(notes_of(result.syllables)) == tune_of(closing) }

  fitting = if obstacle is none and is_singable(closing) {
    fit.latest(syllables, closing)
  } else {
    none
  }

  starts = fitting else return flagged_line(syllables, why_unfit(syllables, closing, obstacle))
  Line { syllables: sung(syllables, closing, starts) }
}

pub fn flagged_line(syllables: [Syllable], flag: Flag) -> Line {
  marked = syllables.map(syllable => Pointed {
    syllable,
    has_bar: syllable.has_hand_bar,
    has_accent: syllable.has_hand_accent,
  })

  Line { syllables: marked, flag }
}

pub spec fn has_only_hand_marks(line: [Pointed]) -> Bool {
  every pointed in line {
    pointed.has_bar == pointed.syllable.has_hand_bar
      and pointed.has_accent == pointed.syllable.has_hand_accent
      and pointed.notes.is_empty()
  }
}

pub spec fn notes_of(line: [Pointed]) -> [Note] { line.flat_map(pointed => pointed.notes) }

pub spec fn tune_of(notes: [Note]) -> [Note] { notes.filter(note => note.kind is not :spare) }

// Whether `notes` has the closing's notes once each and in order, less some of its spare ones.
pub spec fn omits_only_spares(notes: [Note], closing: [Note]) -> Bool {
  claim if result { tune_of(notes) == tune_of(closing) }

  decreases closing.size

  last = closing.last() else return notes.size == 0
  earlier = closing[..closing.size - 1]
  (last.kind is :spare and omits_only_spares(notes, earlier))
    or (notes.last() == last and omits_only_spares(notes[..notes.size - 1], earlier))
}

// Only slurred notes share a syllable, and it's shown as accented just when its first note is.
pub spec fn is_one_note_or_slur(pointed: Pointed) -> Bool {
  pointed.has_accent == (pointed.notes.first()?.kind == :accented)
    and every n in 1..pointed.notes.size { pointed.notes[n].kind is :slurred }
}

fn sung(syllables: [Syllable], closing: [Note], starts: [Size]) -> List<Pointed> {
  proved require is_singable(closing) and is_fitting(syllables, closing, starts)
  claim result.size == syllables.size and is_pointed_so_far(result, syllables, starts[0])
  claim omits_only_spares(notes_of(result), closing)
  claim any pointed in result { pointed.has_accent }
  claim every n, note in closing {
    if note.kind is :accented { starts[n] < result.size and result[starts[n]].has_accent }
  }

  var line =
    syllables[..starts[0]].map(syllable => Pointed { syllable, has_bar: false, has_accent: false })
  for n, note in closing {
    invariant starts[0] <= line.size and line.size == starts[n]
    invariant is_pointed_so_far(line, syllables, starts[0])
    invariant every k in 0..n {
      if closing[k].kind.needs_syllable { starts[0] < line.size }
    }

    invariant every k in 0..n {
      if closing[k].kind is :accented { starts[k] < line.size and line[starts[k]].has_accent }
    }

    invariant omits_only_spares(notes_of(line), closing[..n])

    if starts[n] < starts[n + 1] {
      line.push(Pointed {
        syllable: syllables[starts[n]],
        has_bar: starts[n] == starts[0],
        has_accent: note.kind is :accented,
        notes: [note],
      })
    } else if note.kind is :slurred {
      var last = line.pop() else panic("a singable closing has a note to slur from")

      // A spare note gives up its syllable sooner than be slurred from.
      if last.notes is [only] and only.kind is :spare {
        proof spare_may_go(notes_of(line), only, closing[..n])
        last.notes.clear()
      }

      last.notes.push(note)
      line.push(last)
    }
  }

  line
}

spec fn is_pointed_so_far(line: [Pointed], syllables: [Syllable], bar: Int) -> Bool {
  line.size <= syllables.size and every at, pointed in line {
    pointed.syllable == syllables[at]
      and pointed.has_bar == (at == bar)
      and pointed.notes.is_empty() == (at < bar)
      and is_one_note_or_slur(pointed)
      and (if syllables[at].has_hand_accent { pointed.has_accent })
      and (if pointed.has_accent {
        syllables[at].stress is :stressed or syllables[at].has_hand_accent
      })
  }
}

proof fn spare_may_go(notes: [Note], spare: Note, closing: [Note]) {
  require spare.kind is :spare, omits_only_spares(notes + [spare], closing)
  claim omits_only_spares(notes, closing)
}

// Names what the director should look at first.
fn why_unfit(syllables: [Syllable], closing: [Note], obstacle: Obstacle?) -> Flag {
  if obstacle is some(reason) { return :blocked(reason) }
  if syllables.is_empty() { return :empty }
  if not is_singable(closing) { return :unsingable_chant }

  in_reach = syllables.last_items(closing.size)
  needed = closing.count(note => note.kind.needs_syllable)
  if in_reach.find_last_where(syllable => syllable.stress is :unknown) is some(at) {
    // At best the word turns out to have a stressed syllable for each note.
    at_best = List.filled(closing.size, Syllable { stress: :stressed }) + in_reach[at + 1..]
    if fit.latest(at_best, closing) is not none { return :unfamiliar(in_reach[at].word_index) }
  } else if syllables.size < needed {
    return :too_short(needed)
  }

  has_marks = syllables.any(syllable => syllable.has_hand_bar or syllable.has_hand_accent)
  if has_marks { :hand_marks_conflict } else { :stresses_conflict }
}

pub fn Flag.message(self, words: [Word]) -> Text {
  match self {
    :blocked(reason) => copy reason.message
    :empty => "half of the verse is missing: put * between its halves"
    :unsingable_chant => "this chant has a slurred note with no note to join"
    :unfamiliar(word_index) => "\"{words[word_index].spelling}\" needs its syllables and stresses"
    :too_short(needed) => "too short: the closing needs {needed} syllables"
    :hand_marks_conflict => "the hand-placed marks don't fit this chant"
    :stresses_conflict => "the stresses don't fit this chant"
  }
}
