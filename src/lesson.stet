// A word whose breaks and stresses the director is setting, a key at a time.
import ./hyphens
import ./lexicon { Readings }
import ./psalm { LineId, Psalm }
import ./word { Reading, Word }

pub data Lesson {
  spelling: Text,
  reading: Reading = Reading {},
  typed_breaks: List<Size> = [],  // Where the verse has hyphens, which a lesson can't remove.
  letter: Size = 0,               // The one under the cursor.
}

// A word that was typed in parts, such as "no-thing", is taught whole. The cursor starts on the
// part that's at `chosen`.
pub fn Lesson.new(words: [Word], chosen: Size, taught: Readings) -> Lesson {
  whole = hyphens.whole_word(words, chosen, taught)
  parts = words[whole.start..whole.end]
  var lesson = Lesson { spelling: hyphens.fuse(parts).spelling }, start: Size = 0
  for at, known in hyphens.readings_of(parts, taught) {
    if whole.start + at == chosen { lesson.step(start) }
    if at > 0 { lesson.typed_breaks.push(start) }

    reading = known else lexicon.guess(parts[at])
    lesson.reading.breaks.append(reading.breaks.map(letter => Size(start + letter)))
    lesson.reading.stresses.append(reading.stresses.map(letter => Size(start + letter)))
    start += parts[at].letter_count()
  }

  lesson.reading.breaks.append(lesson.typed_breaks)
  lesson
}

pub fn Lesson.spans(self) -> List<word.Span> { @reading.spans(word.letters(@spelling).size) }

pub fn Lesson.step(edit self, distance: Int) {
  if 0 <= @letter + distance < word.letters(@spelling).size { @letter += distance }
}

// Adds or removes the break before the cursor.
pub fn Lesson.toggle_break(edit self) {
  if @typed_breaks.has(@letter) { return }
  if @reading.breaks.has(@letter) {
    @reading.breaks = @reading.breaks.filter(at => at != @letter)
  } else if @letter > 0 {
    @reading.breaks.push(@letter)
  }
}

pub fn Lesson.toggle_stress(edit self) {
  spans = @spans()
  span = spans.first_where(each => each.has(@letter)) else panic("the cursor is on a letter")
  if @reading.is_stressed(span) {
    @reading.stresses.retain(at => not span.has(at))
  } else {
    @reading.stresses.push(span.start)
  }
}

pub type Reach = everywhere | here

// Sets how the word at `chosen` in this line is said.
pub fn teach(edit source: Psalm, id: LineId, chosen: Size, reading: Reading, reach: Reach) {
  words = copy source.words(id)
  whole = hyphens.whole_word(words, chosen, source.taught)
  if reach is :everywhere {
    source.taught[hyphens.fuse(words[whole.start..whole.end]).key()] = reading
  }

  // If the word now has more syllables than parts, what was taught wouldn't apply here.
  is_own = reach is :here or hyphens.whole_word(words, chosen, source.taught) != whole
  own: Reading? = if is_own { reading } else { none }
  source.verses[id.verse].edit_value(each => each.set_reading(id.role, whole, own))
}
