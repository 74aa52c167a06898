// A word of a verse: its spelling, how it's said, and the marks that were placed on it by hand.
//
// Breaks, stresses and marks all name a letter of the spelling by its position. So none of them can
// change the spelling, and a mark stays put when its word is divided in another way.
import unicode

// `breaks` has the first letter of each later syllable, and `stresses` has a letter of each
// stressed one.
pub data Reading { breaks: List<Size> = [], stresses: List<Size> = [] }

// A bar says where the closing begins, and an accent asks for one of its accented notes.
pub type MarkKind = bar | accent
pub data Mark { kind: MarkKind, letter: Size }

// How a notice names this many marks.
pub fn hand_marks(count: Int) -> Text { count.with_noun("hand-placed mark", "hand-placed marks") }

// `before` and `after` hold the punctuation and spaces around the spelling.
pub data Word {
  before: Text = "",
  spelling: Text,
  after: Text = "",
  marks: List<Mark> = [],
  own_reading: Reading? = none,  // How it's said in this place, if that isn't as usual.
} where not spelling.is_empty() and marks.all(mark => mark.letter < letters(spelling).size)

// A word that hasn't been taught counts as one syllable, whose stress is unknown.
pub type Stress = stressed | unstressed | unknown

// The letters `start..end` of a word.
pub data Span { start: Size = 0, end: Size = 0 }

pub data Syllable {
  word_index: Size = 0,  // Its word's position in the line.
  span: Span = Span {},
  stress: Stress,
  has_hand_bar: Bool = false,
  has_hand_accent: Bool = false,
}

pub fn Span.has(self, letter: Size) -> Bool { @start <= letter < @end }

// A letter includes its diacritics, however they were typed.
pub fn letters(spelling: Str) -> List<Str> { unicode.graphemes(spelling).list() }

pub fn Word.letter_count(self) -> Size { letters(@spelling).size }

// The form under which a word is looked up and compared.
pub fn Word.key(self) -> Text { unicode.nfc(unicode.lower(@spelling)).replace("’", "'") }

pub fn Word.text(self) -> Text { "{@before}{@spelling}{@after}" }

// The star that divides a verse isn't kept in its words, so any that's there is a stray.
pub fn Word.has_star(self) -> Bool { @before.has('*') or @spelling.has('*') or @after.has('*') }

// Divides a word of this many letters into syllables.
pub fn Reading.spans(self, letter_count: Size) -> List<Span> {
  // Each letter is in just one syllable, and they're in order.
  claim result.size > 0 and result[0].start == 0 and result[result.size - 1].end == letter_count
  claim every at in 1..result.size { result[at].start == result[at - 1].end }
  claim every span in result { span.start < span.end or letter_count == 0 }
  claim every letter in 0..letter_count {
    any span in result { span.has(letter) }
  }

  claim every span in result { span.end <= letter_count and lies_between(span, @breaks) }

  var spans = List<Span>(), start: Size = 0
  for letter in 1..letter_count {
    if @breaks.has(letter) {
      spans.push(Span { start, end: letter })
      start = letter
    }
  }

  spans.push(Span { start, end: letter_count })
  spans
}

// Whether it starts its word or follows a break, and has no break inside it.
pub spec fn lies_between(span: Span, breaks: [Size]) -> Bool {
  (span.start == 0 or breaks.has(span.start))
    and every letter in breaks { not (span.start < letter < span.end) }
}

pub fn Reading.is_stressed(self, span: Span) -> Bool { @stresses.any(letter => span.has(letter)) }

// The reading of just these letters, as a word of their own.
pub fn Reading.within(self, span: Span) -> Reading {
  Reading {
    breaks: @breaks.filter(at => span.start < at < span.end).map(at => Size(at - span.start)),
    stresses: @stresses.filter(at => span.has(at)).map(at => Size(at - span.start)),
  }
}

pub fn Word.has_mark(self, kind: MarkKind, span: Span) -> Bool {
  @marks.any(mark => mark.kind == kind and span.has(mark.letter))
}

// allow(slow-guard): A word has only a few marks and letters.
pub fn Word.place_mark(edit self, mark: Mark) { @marks = @marks + [mark] }

pub fn Word.lift_marks(edit self, is_lifted: fn(Mark) -> Bool) {
  // allow(slow-guard): A word has only a few marks and letters.
  @marks = @marks.filter(mark => not is_lifted(mark))
}

// Whether it's divided and stressed as the reading says. With no reading, nothing is guessed.
pub spec fn is_read_as(syllable: Syllable, reading: Reading?) -> Bool {
  span = syllable.span
  known = reading else return syllable.stress is :unknown and span.start == 0
  has_stress = any letter in known.stresses { span.start <= letter < span.end }
  lies_between(span, known.breaks)
    and if has_stress { syllable.stress is :stressed } else { syllable.stress is :unstressed }
}

// Whether it has the hand marks that were placed on its letters, and no others.
pub spec fn is_marked_as(syllable: Syllable, marks: [Mark]) -> Bool {
  (start, end) = (syllable.span.start, syllable.span.end)
  syllable.has_hand_bar == (any mark in marks { mark.kind is :bar and start <= mark.letter < end })
    and syllable.has_hand_accent
      == (any mark in marks { mark.kind is :accent and start <= mark.letter < end })
}

pub fn Word.syllables(self, reading: Reading?, word_index: Size = 0) -> List<Syllable> {
  // They run from its first letter to its last, with no gap or overlap.
  claim result.size > 0
    and result[0].span.start == 0
    and result[result.size - 1].span.end == @letter_count()
  claim every at in 1..result.size { result[at].span.start == result[at - 1].span.end }
  claim every syllable in result {
    syllable.word_index == word_index
      and syllable.span.end <= @letter_count()
      and (syllable.span.start < syllable.span.end or @letter_count() == 0)
      and is_read_as(syllable, reading)
      and is_marked_as(syllable, @marks)
  }

  // However the word is divided, each of its marks is on a syllable.
  claim every mark in @marks {
    any syllable in result {
      syllable.span.has(mark.letter)
        and if mark.kind is :bar { syllable.has_hand_bar } else { syllable.has_hand_accent }
    }
  }

  spans = (reading else Reading {}).spans(@letter_count())
  syllables = spans.map(span => Syllable {
    word_index,
    span,
    stress: match reading {
      some(known) => if known.is_stressed(span) { :stressed } else { :unstressed }
      none => :unknown
    },
    has_hand_bar: @has_mark(:bar, span),
    has_hand_accent: @has_mark(:accent, span),
  })

  syllables
}

// The first and last syllables carry the word's punctuation.
pub fn Word.syllable_text(self, span: Span) -> Text {
  all = letters(@spelling)
  opening = if span.start == 0 { @before[..] } else { "" }
  ending = if span.end == all.size { @after[..] } else { "" }
  "{opening}{all[span.start..span.end].join("")}{ending}"
}

pub fn is_spoken_char(char: Char) -> Bool { unicode.is_letter(char) or unicode.is_digit(char) }
fn is_spoken(letter: Str) -> Bool { letter.chars.any(char => is_spoken_char(char)) }

// Replaces each control character with a space.
pub fn printable(text: Str) -> Text {
  var safe = ""
  for char in text.chars {
    safe.push_char(if char.is_unsafe_to_print() { ' ' } else { char })
  }

  safe
}

// Such as a soft hyphen. The two joiners don't count, since they change how letters are drawn.
fn is_unseen(char: Char) -> Bool {
  unicode.is_default_ignorable(char)
    and unicode.category(char) is :format
    and char is not '\u{200c}' | '\u{200d}'
}

// Leaves out what can't be seen, makes one space of each run of spaces and control characters, and
// trims the ends.
pub fn tidy(text: Str) -> Text {
  var seen = ""
  for char in text.chars {
    if not is_unseen(char) { seen.push_char(char) }
  }

  unicode.words(printable(seen)).join(" ")
}

// Leaves out what a singer would take for a line's bar.
pub fn without_bars(text: Str) -> Text { text.replace("|", "").replace("‖", "") }

// Splits text into words, whose texts join to give it back, tidied. An apostrophe between letters
// belongs to the spelling, but a hyphen or a dash separates two words, even in "no-thing".
pub fn parse_words(text: Str) -> List<Word> {
  tidied = tidy(text)
  all = letters(tidied)
  var words = List<Word>(), gap = ""
  for at, letter in all {
    is_in_word = gap.is_empty() and not words.is_empty()
    joins = letter is "'" | "’" and all.get(at + 1) is some(next) and is_spoken(next)
    if is_in_word and (is_spoken(letter) or joins) {
      // allow(slow-guard): The word has no marks yet, so there's nothing to check.
      words[words.size - 1].spelling.add(letter)
    } else if is_spoken(letter) {
      begin_word(edit words, replace(edit gap, ""), letter)
    } else {
      gap.add(letter)
    }
  }

  // Punctuation with no word to belong to is kept as a word that nobody knows.
  if words.is_empty() {
    return if gap.is_empty() { [] } else { [Word { spelling: gap }] }
  }

  words[words.size - 1].after = gap
  words
}

// The new word gets the punctuation that follows the gap's last space, such as an opening quote.
fn begin_word(edit words: List<Word>, gap: Str, letter: Str) {
  var split = 0
  if not words.is_empty() {
    split = if gap.find_last(' ') is some(space) { space + 1 } else { gap.size }
    words[words.size - 1].after = gap[..split]
  }

  words.push(Word { before: gap[split..], spelling: letter })
}

pub fn join(words: [Word]) -> Text { words.map(word => word.text()).join("") }

// Gives each word the hand marks of the model's word in that position, in place of its own.
pub fn copy_marks(edit words: [Word], model: [Word]) {
  require words.size == model.size
  claim differ_only_in_marks(words, old words)
  claim every at, each in words { each.marks == model[at].marks }

  // allow(slow-guard): A word has only a few marks and letters.
  for at in 0..words.size { words[at].marks = model[at].marks }
}

// Whether they're the same words, with the same punctuation and readings.
pub spec fn differ_only_in_marks(words: [Word], earlier: [Word]) -> Bool {
  words.size == earlier.size and every at, each in words {
    each.before == earlier[at].before
      and each.spelling == earlier[at].spelling
      and each.after == earlier[at].after
      and each.own_reading == earlier[at].own_reading
  }
}
