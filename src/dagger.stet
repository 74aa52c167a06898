// The † that divides a first half at its flex.
//
// It stays in its words' punctuation, so it comes and goes without changing a word or a mark.
import ./word { Word }

pub const sign = "†"

fn count_in(each: Word) -> Int {
  each.before.count(sign) + each.spelling.count(sign) + each.after.count(sign)
}

pub fn count(words: [Word]) -> Int { words.sum(each => count_in(each)) }

// Whether there's a † between this word and the one before.
pub fn is_before(words: [Word], at: Int) -> Bool {
  0 < at < words.size and words[at - 1].after.count(sign) + words[at].before.count(sign) > 0
}

// How many of a first half's words are in its flex line, or 0 if it isn't divided.
pub fn flex_size(words: [Word]) -> Size {
  // It's divided just when it has a single †, which is between its words, and it's divided there.
  claim if result > 0 { count(words) == 1 and is_before(words, result) }
  claim every at in 1..words.size {
    if count(words) == 1 and is_before(words, at) { result > 0 }
  }

  if count(words) != 1 { return 0 }
  for at in 1..words.size {
    if is_before(words, at) { return at }
  }

  0
}

// Takes out each †, with the space before it.
pub fn without(text: Str) -> Text { text.replace(" {sign}", "").replace(sign, "") }
