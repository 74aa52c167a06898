// Remembers which word each letter in a verse's box came from, through typing, undo and redo.
//
// Psalms repeat their words, so comparing the old text with the new can't tell which "Lord" is
// which. Knowing where the cursor was at each key can.
import ./verse { Verse }
import ./word

// A letter or digit of the text. `origin` is its word's position in the original verse, or none if
// it has been typed since.
data Traced { char: Char, origin: Size? = none }

// Puts `items` in place of those at `start..end`.
data Splice<T: Copy + Owned> { start: Size, end: Size, items: List<T> }

// What one key or paste does to the text, and to its letters. It holds only what changes, since a
// box may have a whole Psalter in it.
data Step { text: Splice<u8>, letters: Splice<Traced> }

// How the box's text came to change.
pub type Change = typing | undo | redo

pub type Tracing {
  text: List<u8>,
  letters: List<Traced>,
  past: List<Frozen<Step>> = [],
  future: List<Frozen<Step>> = [],
}

pub fn Tracing.new(original: Verse) -> Tracing {
  var letters = letters_of(Verse { number: original.number }.text())
  for origin, each in original.words() { letters.append(letters_of(each.text(), origin)) }
  Tracing { text: original.text().into_bytes(), letters }
}

fn letters_of(text: Str, origin: Size? = none) -> List<Traced> {
  word.printable(text).chars
    .filter(char => word.is_spoken_char(char))
    .map(char => Traced { char, origin })
}

// How many of the text's characters are traced.
pub fn letter_count(text: Str) -> Size { letters_of(text).size }

// Which of the original's words these letters came from, going by the first that wasn't typed.
pub fn Tracing.origin(self, start: Size, end: Size) -> Size? {
  @letters[start..end].filter_map(letter => letter.origin).first()
}

pub fn Tracing.has_text(self, text: Str) -> Bool { @text == text.bytes }

// Takes the box's text after one key or paste.
pub fn Tracing.follow(edit self, before_cursor: Str, after_cursor: Str, change: Change = :typing) {
  text = before_cursor + after_cursor
  if change is :typing {
    reversal = @apply(@step_to(text, after_cursor))
    @past.push(reversal)
    return @future.clear()
  }

  // The box may undo or redo several keys at once, so this takes steps until it has the same text.
  while not @has_text(text) {
    step = (if change is :undo { @past.pop() } else { @future.pop() })
      else panic("undo and redo bring back a text that the box has held")
    reversal = @apply(step.value)
    if change is :undo { @future.push(reversal) } else { @past.push(reversal) }
  }
}

fn Tracing.step_to(self, text: Str, after_cursor: Str) -> Step {
  Step {
    text: splice_between(@text, text.bytes, after_cursor.bytes, (one, other) => one == other),
    letters: splice_between(
      @letters,
      letters_of(text),
      letters_of(after_cursor),
      (one, other) => one.char == other.char,
    ),
  }
}

// Returns the step that takes this one back.
fn Tracing.apply(edit self, step: Step) -> Frozen<Step> {
  Frozen.of(Step { text: step.text.apply(edit @text), letters: step.letters.apply(edit @letters) })
}

// Finds what was typed or erased, which ends at the cursor.
fn splice_between<T: Copy + Owned>(
  was: [T],
  now: [T],
  after_cursor: [T],
  is_same: fn(T, T) -> Bool,
) -> Splice<T> {
  kept = common_start(was.reversed(), after_cursor.reversed(), is_same)
  (erased, typed) = (was[..was.size - kept], now[..now.size - kept])
  start = common_start(erased, typed, is_same)
  Splice { start, end: erased.size, items: copy typed[start..] }
}

fn common_start<T>(one: [T], other: [T], is_same: fn(T, T) -> Bool) -> Size {
  shorter = min(one.size, other.size)
  for at in 0..shorter {
    if not is_same(one[at], other[at]) { return at }
  }

  shorter
}

// Returns the splice that takes this one back.
fn Splice.apply(self, edit whole: List<T>) -> Splice<T> {
  erased = copy whole[@start..@end]
  whole = whole[..@start] + @items + whole[@end..]
  Splice { start: @start, end: @start + @items.size, items: erased }
}
