// Follows a verse's words while its text is edited, so that each keeps its own hand marks.
//
// Psalms repeat their words, so comparing the old text with the new can't tell which "Lord" is
// which. Instead each letter remembers the word that it came from.
import diff
import ./verse { Verse }
import ./word { Word }

// A letter or digit of the text. `origin` is its word's position in the original verse, or none if
// it has been typed since.
data Traced { char: Char, origin: Size? = none }

pub type Revision { pub readonly original: Verse, text: Text, traced: List<Traced> }

fn trace_letters(text: Str, origin: Size? = none) -> List<Traced> {
  word.printable(text).chars
    .filter(char => word.is_spoken_char(char))
    .map(char => Traced { char, origin })
}

pub fn Revision.new(original: Verse) -> Revision {
  var traced = trace_letters(Verse { number: original.number }.text())
  for origin, each in original.words() { traced.append(trace_letters(each.text(), origin)) }
  Revision { original, text: original.text(), traced }
}

fn common_start(one: [Traced], other: [Traced]) -> Size {
  shorter = min(one.size, other.size)
  for at in 0..shorter {
    if one[at].char != other[at].char { return at }
  }

  shorter
}

// Takes the text after one key or paste. Whatever that typed or erased ends at the cursor.
pub fn Revision.follow(edit self, before_cursor: Str, after_cursor: Str) {
  @text = before_cursor + after_cursor
  typed = trace_letters(@text)
  kept = common_start(@traced.reversed(), trace_letters(after_cursor).reversed())
  (was, now) = (@traced[..@traced.size - kept], typed[..typed.size - kept])
  start = common_start(was, now)
  @traced = was[..start] + now[start..] + @traced.last_items(kept)
}

// Reads the text, which is one verse unless it has several lines. A word that's still there keeps
// its marks and its own reading, even if its case or punctuation has changed, or it's now in
// another half or verse.
pub fn Revision.verses(self) -> List<Verse> {
  var verses = List<Verse>(), words = List<Word>(), origins = List<Size?>(), end = 0
  for text in verse.split_text(@text) {
    parsed = Verse.parse(text)
    sizes = parsed.words().map(each => trace_letters(each.spelling).size)
    end += trace_letters(text).size - sizes.sum()  // Passes the verse's number.
    for size in sizes {
      origins.push(@traced[end..end + size].filter_map(letter => letter.origin).first())
      end += size
    }

    words.append(parsed.words())
    verses.push(parsed)
  }

  carry_marks(@original.words(), edit words, origins)
  for edit each in reverse verses {
    each.second = words.split_off(words.size - each.second.size)
    each.first = words.split_off(words.size - each.first.size)
  }

  verses
}

// A word is the same one if its letters came from an earlier word, and still spell it. Between two
// of those, a word that was erased and typed again gets its marks back too.
fn carry_marks(earlier: [Word], edit words: [Word], origins: [Size?]) {
  var from = 0, to = 0
  for at, origin in origins {
    same = origin else continue
    if same < from or earlier[same].key() != words[at].key() { continue }

    restore_marks(earlier[from..same], edit words[to..at])
    inherit(earlier[same], edit words[at])
    (from, to) = (same + 1, at + 1)
  }

  restore_marks(earlier[from..], edit words[to..])
}

fn restore_marks(erased: [Word], edit typed: [Word]) {
  for change in diff.items(erased.map(each => each.key()), typed.map(each => each.key())) {
    if change is :same(from, to) { inherit(erased[from], edit typed[to]) }
  }
}

fn inherit(earlier: Word, edit heir: Word) {
  // allow(slow-guard): A word has only a few marks and letters.
  heir.marks = earlier.marks
  heir.own_reading = earlier.own_reading
}
