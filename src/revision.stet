// Follows a verse's words while its text is edited, so that each keeps its own hand marks.
//
// Psalms repeat their words, so comparing the old text with the new can't tell which "Lord" is
// which. Instead each letter remembers the word that it came from.
import diff
import ./chant { Side }
import ./pasting
import ./verse { Verse }
import ./word { Word }

// A letter or digit of the text. `origin` is its word's position in the original verse, or none if
// it has been typed since.
data Traced { char: Char, origin: Size? = none }

// Puts `letters` in place of those at `start..end`, for a text that then has `text_size` bytes.
data Splice { start: Size, end: Size, letters: List<Traced>, text_size: Size }

// How the box's text came to change.
pub type Change = typing | undo | redo

pub type Revision {
  pub readonly original: Verse,
  text: Text,
  traced: List<Traced>,
  traced_size: Size,  // The size of the text whose letters those are.
  past: List<Frozen<Splice>> = [],
  future: List<Frozen<Splice>> = [],
}

fn trace_letters(text: Str, origin: Size? = none) -> List<Traced> {
  word.printable(text).chars
    .filter(char => word.is_spoken_char(char))
    .map(char => Traced { char, origin })
}

pub fn Revision.new(original: Verse) -> Revision {
  var traced = trace_letters(Verse { number: original.number }.text())
  for origin, each in original.words() { traced.append(trace_letters(each.text(), origin)) }
  text = original.text()
  Revision { original, text, traced, traced_size: text.size }
}

fn common_start(one: [Traced], other: [Traced]) -> Size {
  shorter = min(one.size, other.size)
  for at in 0..shorter {
    if one[at].char != other[at].char { return at }
  }

  shorter
}

// Takes the text after one key or paste.
pub fn Revision.follow(edit self, before_cursor: Str, after_cursor: Str, change: Change = :typing) {
  @text = before_cursor + after_cursor
  if change is :typing {
    reversal = @apply(@typed(after_cursor))
    @past.push(reversal)
    return @future.clear()
  }

  // One step of the box's may be several keys, but then each of them made the text longer.
  while @traced_size != @text.size {
    splice = (if change is :undo { @past.pop() } else { @future.pop() })
      else panic("undo and redo bring back a text that the box has held")
    reversal = @apply(splice.value)
    if change is :undo { @future.push(reversal) } else { @past.push(reversal) }
  }
}

// Finds what was typed or erased, which ends at the cursor.
fn Revision.typed(self, after_cursor: Str) -> Splice {
  letters = trace_letters(@text)
  kept = common_start(@traced.reversed(), trace_letters(after_cursor).reversed())
  (was, now) = (@traced[..@traced.size - kept], letters[..letters.size - kept])
  start = common_start(was, now)
  Splice { start, end: was.size, letters: copy now[start..], text_size: @text.size }
}

// Returns the splice that takes this one back.
fn Revision.apply(edit self, splice: Splice) -> Frozen<Splice> {
  Splice { start, end, letters, text_size } = splice
  erased = copy @traced[start..end]
  @traced = @traced[..start] + letters + @traced[end..]
  Frozen.of(Splice {
    start,
    end: start + letters.size,
    letters: erased,
    text_size: replace(edit @traced_size, text_size),
  })
}

// Reads the text, which is one verse unless it has several lines. A word that's still there keeps
// its marks and its own reading, even if its case or punctuation has changed, or it's now in
// another half or verse.
pub fn Revision.verses(self) -> List<Verse> {
  var verses = List<Verse>(), words = List<Word>(), origins = List<Size?>(), end = 0
  for text in pasting.split_text(@text) {
    parsed = Verse.parse(text)
    sizes = parsed.words().map(each => trace_letters(each.spelling).size)
    end += trace_letters(text).size - sizes.sum()  // Passes the verse's number.
    for size in sizes {
      origins.push(@traced[end..end + size].filter_map(letter => letter.origin).first())
      end += size
    }

    words.append(parsed.words())
    verses.push(parsed)
  }

  earlier = @original.words()
  for (from, to) in same_words(@places_in([@original]), @places_in(verses), origins) {
    inherit(earlier[from], edit words[to])
  }

  for edit each in reverse verses {
    each.second = words.split_off(words.size - each.second.size)
    each.first = words.split_off(words.size - each.first.size)
  }

  verses
}

// A word, and the position of its half among those that were typed.
data Place { key: Text, half: Int }

fn Revision.places_in(self, verses: [Verse]) -> List<Place> {
  var places = List<Place>()
  for at, whole in verses {
    for side in Side.all {
      // A verse that had no second half may be divided anywhere.
      half = 2 * at + if @original.second.is_empty() { 0 } else { Int(side) }
      for each in whole.half(side) { places.push(Place { key: each.key(), half }) }
    }
  }

  places
}

// Pairs the positions of earlier and later words. A word is the same one if its letters came from
// an earlier word, and still spell it. Between two of those, it may have been typed again.
fn same_words(earlier: [Place], later: [Place], origins: [Size?]) -> List<(Int, Int)> {
  var pairs = List<(Int, Int)>(), from = 0, to = 0
  for at, origin in origins {
    same = origin else continue
    if same < from or earlier[same].key != later[at].key { continue }

    pairs.append(typed_again(earlier[..same], from, later[..at], to))
    pairs.push((same, at))
    (from, to) = (same + 1, at + 1)
  }

  pairs + typed_again(earlier, from, later, to)
}

// Pairs the words that were erased, from `from` on, with those that were typed, from `to` on. Such
// a word has to be in the same half, as many times as it was, or it could be any copy.
fn typed_again(earlier: [Place], from: Int, later: [Place], to: Int) -> List<(Int, Int)> {
  diff.items(number_copies(earlier[from..]), number_copies(later[to..])).filter_map(change => {
    :same(erased, typed) = change else return none
    (from + erased, to + typed)
  })
}

// Gives each word its position among its half's copies of it, and how many those are.
fn number_copies(places: [Place]) -> List<(Place, Int, Int)> {
  var counts = Map<Place, Int>(), numbered = List<(Place, Int)>()
  for place in places {
    counts.increment(place)
    numbered.push((place, counts[place]))
  }

  numbered.map(((place, position)) => (place, position, counts[place]))
}

fn inherit(earlier: Word, edit heir: Word) {
  // allow(slow-guard): A word has only a few marks and letters.
  heir.marks = earlier.marks
  heir.own_reading = earlier.own_reading
}
