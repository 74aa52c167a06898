// Words that are joined by hyphens. They're stored apart, and may be the syllables of one word, as
// in "no-thing", or words of their own, as in "loving-kindness".
import ./lexicon { Readings }
import ./word { Reading, Word }

// The words `start..end` of a line.
pub data Parts { start: Size, end: Size }

// Whether there's just a hyphen between this word and the one before. A file may have a bar there
// too, which isn't shown.
pub fn follows_hyphen(words: [Word], at: Int) -> Bool {
  0 < at < words.size
    and not words[at - 1].after.has(' ')  // This only saves time, since most gaps have a space.
    and word.without_bars(words[at - 1].after + words[at].before) is "-" | "\u{2010}" | "\u{2011}"
}

// Whether hyphens join all of these words, and no others to them.
pub spec fn is_chain(words: [Word], chain: Parts) -> Bool {
  chain.start < chain.end <= words.size
    and not follows_hyphen(words, chain.start)
    and not follows_hyphen(words, chain.end)
    and every at in chain.start + 1..chain.end { follows_hyphen(words, at) }
}

pub fn chain_around(words: [Word], at: Size) -> Parts {
  require at < words.size
  claim is_chain(words, result) and result.start <= at < result.end

  var start = at, end: Size = at + 1
  while follows_hyphen(words, start) { start -= 1 }
  while follows_hyphen(words, end) { end += 1 }
  Parts { start, end }
}

// The word that the parts spell together.
pub fn fuse(parts: [Word]) -> Word { Word { spelling: parts.map(part => part.spelling).join("") } }

// Returns whether each part is stressed, if they spell a familiar word of as many syllables.
fn stresses_as_one(parts: [Word], taught: Readings) -> List<Bool>? {
  if parts.size < 2 { return none }

  whole = fuse(parts)
  reading = try lexicon.reading_of(whole, taught)
  spans = reading.spans(whole.letter_count())
  if spans.size == parts.size { spans.map(span => reading.is_stressed(span)) } else { none }
}

// Returns the parts of the familiar word that this is a syllable of, or else just this word.
pub fn whole_word(words: [Word], at: Size, taught: Readings) -> Parts {
  chain = chain_around(words, at)
  is_one_word = stresses_as_one(words[chain.start..chain.end], taught) is not none
  if is_one_word { chain } else { Parts { start: at, end: at + 1 } }
}

// How each word of a line is said, or none for one that's unfamiliar.
pub fn readings_of(words: [Word], taught: Readings) -> List<Reading?> {
  claim result.size == words.size
  claim every chain: Parts {
    if is_chain(words, chain) {
      are_read_well(words[chain.start..chain.end], result[chain.start..chain.end], taught)
    }
  }

  // Her own reading always wins, and a word with no hyphen beside it is read by itself.
  claim every at, each in words {
    if each.own_reading is not none
        or not (follows_hyphen(words, at) or follows_hyphen(words, at + 1)) {
      result[at] == lexicon.reading_of(each, taught)
    }
  }

  var readings = List<Reading?>()
  while readings.size < words.size {
    invariant readings.size <= words.size and not follows_hyphen(words, readings.size)

    end = chain_around(words, readings.size).end
    readings.append(chain_readings(words[readings.size..end], taught))
  }

  readings
}

// If the parts spell a familiar word that has as many syllables, each is one syllable with that
// one's stress, unless it has a reading of its own. Otherwise each is read by itself.
pub spec fn are_read_well(parts: [Word], readings: [Reading?], taught: Readings) -> Bool {
  readings.size == parts.size and every at, part in parts {
    if parts.size > 1
        and part.own_reading is none
        and lexicon.reading_of(fuse(parts), taught) is some(whole)
        and whole.spans(fuse(parts).letter_count()).size == parts.size {
      span = whole.spans(fuse(parts).letter_count())[at]
      readings[at] is some(own)
        and own.breaks.size == 0
        and own.stresses.has(0) == whole.is_stressed(span)
        and every letter in own.stresses { letter == 0 }
    } else {
      readings[at] == lexicon.reading_of(part, taught)
    }
  }
}

fn chain_readings(parts: [Word], taught: Readings) -> List<Reading?> {
  claim are_read_well(parts, result, taught)

  stresses = stresses_as_one(parts, taught)
  List.filled_by(parts.size, at => {
    if parts[at].own_reading is none and stresses is some(is_stressed) {
      some(Reading { stresses: if is_stressed[at] { [0] } else { [] } })
    } else {
      lexicon.reading_of(parts[at], taught)
    }
  })
}
