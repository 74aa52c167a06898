// Fits a chant's closing to the last syllables of a line.
//
// A fitting is a list `starts`, in which `starts[n]` is how many syllables are sung before note n.
// So `starts[0]` syllables are recited, and note n takes those in `starts[n]..starts[n + 1]`.
import ./chant { Note, NoteKind }
import ./word { Syllable }

// What it means for a closing to fit a line.
pub spec fn is_fitting(syllables: [Syllable], closing: [Note], starts: [Size]) -> Bool {
  starts.size == closing.size + 1
    and starts[closing.size] == syllables.size
    and every start in starts { start <= syllables.size }
    and every at, syllable in syllables {
      (if syllable.has_hand_bar { at == starts[0] })
        and (if syllable.has_hand_accent { at >= starts[0] })
    }
    and every n, note in closing { is_sung_well(syllables, note.kind, starts[n], starts[n + 1]) }
}

pub spec fn is_sung_well(syllables: [Syllable], kind: NoteKind, from: Int, to: Int) -> Bool {
  if to == from { return kind is :spare | :slurred }
  syllable = syllables.get(from) else return false
  to == from + 1
    and syllable.stress is not :unknown
    and (if kind is :accented { syllable.stress is :stressed or syllable.has_hand_accent })
    and (if syllable.has_hand_accent { kind is :accented })
}

fn can_take(kind: NoteKind, syllable: Syllable) -> Bool {
  if syllable.stress is :unknown { return false }
  if syllable.has_hand_accent { return kind is :accented }
  kind is not :accented or syllable.stress is :stressed
}

fn can_leave_at(syllables: [Syllable], bar: Size) -> Bool {
  claim result == every at, syllable in syllables {
    (if syllable.has_hand_bar { at == bar }) and (if syllable.has_hand_accent { at >= bar })
  }

  for at, syllable in syllables {
    if syllable.has_hand_bar and at != bar { return false }
    if syllable.has_hand_accent and at < bar { return false }
  }

  true
}

// Whether the notes from `n` on can take just the syllables from `at` on.
spec fn can_finish(syllables: [Syllable], closing: [Note], n: Int, at: Int) -> Bool {
  decreases closing.size - n

  note = closing.get(n) else return at == syllables.size
  (not note.kind.needs_syllable and can_finish(syllables, closing, n + 1, at))
    or (is_sung_well(syllables, note.kind, at, at + 1)
      and can_finish(syllables, closing, n + 1, at + 1))
}

// Works out `can_finish` for each note and syllable, backward from the end of the line.
fn finishing_table(syllables: [Syllable], closing: [Note]) -> List<List<Bool>> {
  claim result.size == closing.size + 1
  claim every n, row in result { is_finishing_row(syllables, closing, n, row) }

  last_row = List.filled_by(syllables.size + 1, at => at == syllables.size)
  var rows = List.filled(closing.size + 1, last_row)
  for n in reverse 0..closing.size {
    // Each row follows from the one after it.
    invariant rows.size == closing.size + 1
      and every done in n..rows.size { is_finishing_row(syllables, closing, done, rows[done]) }

    rows[n] = row_before(syllables, closing[n].kind, rows[n + 1])
  }

  rows
}

spec fn is_finishing_row(syllables: [Syllable], closing: [Note], n: Int, row: [Bool]) -> Bool {
  row.size == syllables.size + 1
    and every at in 0..row.size { row[at] == can_finish(syllables, closing, n, at) }
}

fn row_before(syllables: [Syllable], kind: NoteKind, next_row: [Bool]) -> List<Bool> {
  List.filled_by(next_row.size, at => {
    (not kind.needs_syllable and next_row[at]) or can_go_on(syllables, kind, at, next_row)
  })
}

// Whether a note can take this syllable, and still leave the later notes a way to finish.
fn can_go_on(syllables: [Syllable], kind: NoteKind, at: Size, next_row: [Bool]) -> Bool {
  at < syllables.size and can_take(kind, syllables[at]) and next_row[at + 1]
}

// Returns the fitting that puts every note as late as it can be, or none if nothing fits.
pub fn latest(syllables: [Syllable], closing: [Note]) -> List<Size>? {
  claim if result is some(starts) { is_fitting(syllables, closing, starts) }
  claim every other: List<Size> {
    if is_fitting(syllables, closing, other) {
      result is some(starts) and every n in 0..=closing.size { other[n] <= starts[n] }
    }
  }

  finishes = finishing_table(syllables, closing)
  var at = try latest_bar(syllables, finishes[0])
  var starts: List<Size> = [at]
  for n, note in closing {
    invariant starts.size == n + 1 and starts[n] == at
    invariant every start in starts { start <= syllables.size }
    invariant can_leave_at(syllables, starts[0]) and can_finish(syllables, closing, n, at)
    invariant every k in 0..n {
      is_sung_well(syllables, closing[k].kind, starts[k], starts[k + 1])
    }

    invariant every other: List<Size> {
      if is_fitting(syllables, closing, other) {
        every k in 0..=n { other[k] <= starts[k] }
      }
    }

    if can_go_on(syllables, note.kind, at, finishes[n + 1]) { at += 1 }
    starts.push(at)
  }

  starts
}

fn latest_bar(syllables: [Syllable], first_row: [Bool]) -> Size? {
  require first_row.size == syllables.size + 1
  claim if result is some(bar) {
    bar < first_row.size and first_row[bar] and can_leave_at(syllables, bar)
  }

  claim every at in 0..first_row.size {
    if first_row[at] and can_leave_at(syllables, at) { result is some(bar) and at <= bar }
  }

  for at in reverse 0..first_row.size {
    if first_row[at] and can_leave_at(syllables, at) { return at }
  }

  none
}

proof fn fitting_can_finish(syllables: [Syllable], closing: [Note], starts: [Size], n: Int) {
  require is_fitting(syllables, closing, starts), 0 <= n <= closing.size

  about is_fitting(syllables, closing, starts), starts[n]
  claim can_finish(syllables, closing, n, starts[n])

  decreases closing.size - n

  if n < closing.size { fitting_can_finish(syllables, closing, starts, n + 1) }
}
