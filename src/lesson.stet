// A word whose breaks and stresses the director is setting, a key at a time.
import ./lexicon { Readings }
import ./word { Reading, Word }

// `letter` is the one under the cursor.
pub data Lesson { spelling: Text, reading: Reading, letter: Size = 0 }

pub fn Lesson.new(subject: Word, taught: Readings) -> Lesson {
  Lesson {
    spelling: subject.spelling,
    reading: lexicon.reading_of(subject, taught) else lexicon.guess(subject),
  }
}

pub fn Lesson.spans(self) -> List<word.Span> { @reading.spans(word.letters(@spelling).size) }

pub fn Lesson.step(edit self, distance: Int) {
  if 0 <= @letter + distance < word.letters(@spelling).size { @letter += distance }
}

// Adds or removes the break before the cursor.
pub fn Lesson.toggle_break(edit self) {
  if @reading.breaks.has(@letter) {
    @reading.breaks = @reading.breaks.filter(at => at != @letter)
  } else if @letter > 0 {
    @reading.breaks.push(@letter)
  }
}

pub fn Lesson.toggle_stress(edit self) {
  spans = @spans()
  span = spans.first_where(each => each.has(@letter)) else panic("the cursor is on a letter")
  if @reading.is_stressed(span) {
    @reading.stresses.retain(at => not span.has(at))
  } else {
    @reading.stresses.push(span.start)
  }
}
