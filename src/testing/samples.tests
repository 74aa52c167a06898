// Psalms for the other tests.
import ../chant { Chant, Role }
import ../pointing { Line }
import ../psalm { LineId, Psalm }
import ../verse { Verse }
import ../word { Mark, MarkKind, Word }
import ./proofreader

pub fn psalm_of(verses: [Str]) -> Psalm {
  Psalm { ..Psalm.new(), verses: verses.map(text => Frozen.of(Verse.parse(text))) }
}

pub fn shepherd() -> Psalm {
  psalm_of([
    "The Lord is my shepherd; * therefore can I lack nothing.",
    "He shall feed me in a green pasture, * and lead me forth beside the waters of comfort.",
  ])
}

pub fn titled(title: Str) -> Psalm { Psalm { ..shepherd(), title } }

pub const shepherd_verse = "The Lord is my shepherd * therefore can I lack nothing"
pub const pasture_verse = "He shall feed me * in a green pasture"

pub const wings =
  "He shall defend thee under his wings, † and thou shalt be safe under his feathers"
    + " * his faithfulness and truth shall be thy shield and buckler."

pub const love =
  "Because he hath set his love upon me, † therefore will I deliver him * I will set him up."

// The word at this position, counting through both halves.
pub fn word_at(whole: Verse, at: Int) -> edit Word {
  if at < whole.first.size { whole.first[at] } else { whole.second[at - whole.first.size] }
}

// A verse with a hand mark on the last letter of the word at this position.
pub fn marked_verse(text: Str, at: Int, kind: MarkKind = :accent) -> Verse {
  var marked = Verse.parse(text)
  edit subject = word_at(edit marked, at)
  subject.place_mark(Mark { kind, letter: subject.letter_count() - 1 })
  marked
}

// Each hand mark, with its word and its letter.
pub fn marks_of(verses: [Verse]) -> List<Text> {
  words = verses.flat_map(each => each.words())
  words.flat_map(each => each.marks.map(mark => "{each.spelling} {mark.kind.name} {mark.letter}"))
}

pub fn mark_count(source: Psalm) -> Int { source.verses.sum(each => each.value.mark_count()) }

// Returns a line with its bar and notes, or else its flag.
pub fn transcribe(words: [Word], line: Line) -> Text {
  if line.flag is some(flag) { return "! {flag.message(words)}" }

  parts = line.syllables.map(pointed => {
    stack = proofreader.syllable_stack(words, pointed)
    bar = if pointed.has_bar { "| " } else { "" }
    notes = if stack.above.is_empty() { "" } else { "={stack.above}" }
    "{bar}{stack.below.trim()}{notes}"
  })

  parts.join(" ")
}

// The same for a line of a psalm.
pub fn singing(source: Psalm, role: Role = :second, verse: Size = 0) -> Text {
  id = LineId { verse, role }
  transcribe(proofreader.words_of(source, id), source.line(id))
}

// The same for a second half, under Tone 8G.
pub fn sing(second_half: Str) -> Text { singing(psalm_of(["O praise the Lord * {second_half}"])) }

// Three verses have a refrain that Tone 5 can't fit without an accent by hand.
pub fn benedicite() -> Psalm {
  canticle = psalm_of([
    "O all ye works of the Lord, bless ye the Lord * praise him, and magnify him for ever.",
    "O ye angels of the Lord, bless ye the Lord * praise him, and magnify him for ever.",
    "O ye heavens, bless ye the Lord * Praise him and magnify him for ever!",
    "O let the earth bless the Lord * yea, let it praise him, and magnify him for ever.",
  ])

  tone = chant.tones.first_where(each => each.name == "Tone 5") else panic("there's no Tone 5")
  Psalm { ..canticle, chant: tone }
}

pub fn turn_us_again() -> Psalm {
  psalm_of([
    "Turn us again, O God, † thou God of hosts * and we shall be whole.",
    "Turn us again, O God, † and shew thy face * and we shall be whole.",
    "Turn us again, O God * turn us again, O God.",
  ])
}

// Its first half has a hand-placed bar before "shepherd".
pub fn marked_shepherd() -> Psalm {
  var marked = shepherd()
  marked.verses[0].edit_value(each => each.first[4].marks.push(Mark { kind: :bar, letter: 0 }))
  marked
}

// What `singing` gives for a line with a second star.
pub const stray_star = "! a verse has only one *, so remove this one or begin another verse"
