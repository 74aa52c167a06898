// Pairs the words of an edited verse with the original's, so that each keeps its own hand marks.
import diff
import ./chant { Side }
import ./pasting
import ./tracing { Tracing }
import ./verse { Verse }
import ./word { Word }

// Reads the text, which is one verse unless it has several lines. A word that's still there keeps
// its marks and its own reading, even if its case or punctuation has changed, or it's now in
// another half or verse.
pub fn revise(original: Verse, text: Str, traced: Tracing) -> List<Verse> {
  var verses = List<Verse>(), words = List<Word>(), origins = List<Size?>(), end = 0
  for piece in pasting.split_text(text) {
    parsed = Verse.parse(piece)
    sizes = parsed.words().map(each => tracing.letter_count(each.spelling))
    end += tracing.letter_count(piece) - sizes.sum()  // Passes the verse's number.
    for size in sizes {
      origins.push(traced.origin(end, end + size))
      end += size
    }

    words.append(parsed.words())
    verses.push(parsed)
  }

  earlier = original.words()
  (was, now) = (places_in([original], original), places_in(verses, original))
  for (from, to) in same_words(was, now, origins) { inherit(earlier[from], edit words[to]) }

  for edit each in reverse verses {
    each.second = words.split_off(words.size - each.second.size)
    each.first = words.split_off(words.size - each.first.size)
  }

  verses
}

// A word, and the position of its half among those that were typed.
data Place { key: Text, half: Int }

fn places_in(verses: [Verse], original: Verse) -> List<Place> {
  var places = List<Place>()
  for at, whole in verses {
    for side in Side.all {
      // A verse that had no second half may be divided anywhere.
      half = 2 * at + if original.second.is_empty() { 0 } else { Int(side) }
      for each in whole.half(side) { places.push(Place { key: each.key(), half }) }
    }
  }

  places
}

// Pairs the positions of earlier and later words. A word is the same one if its letters came from
// an earlier word, and still spell it. Between two of those, it may have been typed again.
fn same_words(earlier: [Place], later: [Place], origins: [Size?]) -> List<(Int, Int)> {
  var pairs = List<(Int, Int)>(), from = 0, to = 0
  for at, origin in origins {
    same = origin else continue
    if same < from or earlier[same].key != later[at].key { continue }

    pairs.append(typed_again(earlier[..same], from, later[..at], to))
    pairs.push((same, at))
    (from, to) = (same + 1, at + 1)
  }

  pairs + typed_again(earlier, from, later, to)
}

// Pairs the words that were erased, from `from` on, with those that were typed, from `to` on. Such
// a word has to be in the same half, as many times as it was, or it could be any copy.
fn typed_again(earlier: [Place], from: Int, later: [Place], to: Int) -> List<(Int, Int)> {
  diff.items(number_copies(earlier[from..]), number_copies(later[to..])).filter_map(change => {
    :same(erased, typed) = change else return none
    (from + erased, to + typed)
  })
}

// Gives each word its position among its half's copies of it, and how many those are.
fn number_copies(places: [Place]) -> List<(Place, Int, Int)> {
  var counts = Map<Place, Int>(), numbered = List<(Place, Int)>()
  for place in places {
    counts.increment(place)
    numbered.push((place, counts[place]))
  }

  numbered.map(((place, position)) => (place, position, counts[place]))
}

fn inherit(earlier: Word, edit heir: Word) {
  // allow(slow-guard): A word has only a few marks and letters.
  heir.marks = earlier.marks
  heir.own_reading = earlier.own_reading
}
