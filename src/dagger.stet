// The † that divides a first half at its flex.
//
// It stays in its words' punctuation, so it comes and goes without changing a word or a mark.
import ./word { Word }

pub const sign = "†"

// The first test only saves time, since this runs for every word that's shown.
fn count_in(text: Str) -> Int {
  if text.is_ascii() { 0 } else { text.count(sign) }
}

fn count_on(each: Word) -> Int {
  count_in(each.before) + count_in(each.spelling) + count_in(each.after)
}

pub fn count(words: [Word]) -> Int { words.sum(each => count_on(each)) }

// Whether there's a † between this word and the one before.
pub fn is_before(words: [Word], at: Int) -> Bool {
  0 < at < words.size and count_in(words[at - 1].after) + count_in(words[at].before) > 0
}

// How many of a first half's words are in its flex line, or 0 if it isn't divided.
pub fn flex_size(words: [Word]) -> Size {
  // It's divided just when it has a single †, which is between its words, and it's divided there.
  claim if result > 0 { count(words) == 1 and is_before(words, result) }
  claim every at in 1..words.size {
    if count(words) == 1 and is_before(words, at) { result > 0 }
  }

  claim result == division(words)

  if count(words) != 1 { return 0 }
  for at in 1..words.size {
    invariant first_from(words, 1) == first_from(words, at)

    if is_before(words, at) { return at }
  }

  0
}

// The same for proofs, where the count can't overflow.
pub spec fn division(words: [Word]) -> Int {
  claim 0 <= result <= words.size

  if words.sum(each => count_on(each)) == 1 { first_from(words, 1) } else { 0 }
}

// The first word from `at` on that follows a †, or else 0.
spec fn first_from(words: [Word], at: Int) -> Int {
  claim 0 <= result <= words.size
  decreases words.size - at

  if not 0 < at < words.size { return 0 }
  if count_in(words[at - 1].after) + count_in(words[at].before) > 0 { return at }
  first_from(words, at + 1)
}

pub proof fn marks_move_no_flex(words: [Word], earlier: [Word]) {
  require word.differ_only_in_marks(words, earlier)
  claim division(words) == division(earlier)

  marks_add_no_dagger(words, earlier)
}

proof fn marks_add_no_dagger(words: [Word], earlier: [Word]) {
  require word.differ_only_in_marks(words, earlier)
  claim words.sum(each => count_on(each)) == earlier.sum(each => count_on(each))

  if words.size > 0 {
    marks_add_no_dagger(words[..words.size - 1], earlier[..words.size - 1])
  }
}

// Takes out each †, with the space before it.
pub fn without(text: Str) -> Text { text.replace(" {sign}", "").replace(sign, "") }

// Lifts the † that's before this word. If there's none, puts one there and removes any other.
pub fn toggle(edit words: [Word], at: Size) {
  require 0 < at < words.size
  claim differ_only_in_punctuation(words, old words)

  if is_before(words, at) { return lift(edit words, at) }

  for other in 1..words.size {
    if is_before(words, other) { lift(edit words, other) }
  }

  words[0].before = copy without(words[0].before).trim_start()
  words[words.size - 1].after = without(words[words.size - 1].after)

  // With no new space at a dash, lifting it leaves just what was typed.
  edit gap = words[at - 1].after
  gap.add(if gap.ends_with(" ") { "{sign} " } else { copy sign })
}

fn lift(edit words: [Word], at: Size) {
  require 0 < at < words.size
  claim differ_only_in_punctuation(words, old words)

  (after, before) = (without(words[at - 1].after), without(words[at].before))
  would_join = word.parse_words("a{after}{before}a").size == 1
  words[at - 1].after = if would_join { "{after} " } else { after }
  words[at].before = before
}

// Whether they're the same words, with the same hand marks and readings.
pub spec fn differ_only_in_punctuation(words: [Word], earlier: [Word]) -> Bool {
  words.size == earlier.size and every at, each in words {
    each.spelling == earlier[at].spelling
      and each.marks == earlier[at].marks
      and each.own_reading == earlier[at].own_reading
  }
}
