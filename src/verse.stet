// A verse in two halves, and the changes to it that affect its hand marks.
import ./chant { Role, Side }
import ./dagger
import ./hyphens { Parts }
import ./word { Mark, MarkKind, Reading, Span, Syllable, Word }

// `number` is set only if one was typed. Other verses count on from the one before.
pub data Verse { number: u32? = none, first: List<Word> = [], second: List<Word> = [] }

// Reads "12 first half * second half". With no star, a prayer book's " : " divides the halves.
pub fn Verse.parse(typed: Str) -> Verse {
  text = clean(typed)
  (opening, second) = if text.has('*') { text.cut('*') } else { text.cut_text(" : ") }
  (head, rest) = opening.cut(' ')
  number = parse_number(head)
  first = if number is none { opening } else { rest else "" }
  Verse { number, first: word.parse_words(first), second: word.parse_words(second else "") }
}

// Leaves out bars, unseen characters and extra spaces.
pub fn clean(typed: Str) -> Text { word.tidy(word.without_bars(typed)) }

// Reads "12" or "12.".
pub fn parse_number(text: Str) -> u32? { u32.of(try text.trim_suffix(".").parse_digits(10)) }

pub fn Verse.text(self) -> Text {
  var parts = List<Text>()
  if @number is some(number) { parts.push("{number}") }
  if not @first.is_empty() { parts.push(word.join(@first)) }
  if not @second.is_empty() {
    parts.push("* {word.join(@second)}")
  } else if parts.join(" ").contains(" : ") {
    parts.push("*")  // Without it, the colon would divide the halves.
  }

  parts.join(" ")
}

pub fn Verse.is_blank(self) -> Bool { self == Verse {} }
pub fn Verse.has_words(self) -> Bool { not (@first.is_empty() and @second.is_empty()) }

pub fn Verse.half(self, side: Side) -> edit List<Word> {
  match side {
    :first => @first
    :second => @second
  }
}

pub fn Verse.has_flex(self) -> Bool { dagger.flex_size(@first) > 0 }

// Which line it begins with.
pub fn Verse.opening(self) -> Role {
  if @has_flex() { :flex } else { :first }
}

pub fn Verse.line(self, role: Role) -> edit [Word] {
  match role {
    :flex => @first[..dagger.flex_size(@first)]
    :first => @first[dagger.flex_size(@first)..]
    :second => @second[..]
  }
}

// The same for proofs.
pub spec fn Verse.words_in(self, role: Role) -> [Word] {
  match role {
    :flex => @first[..dagger.division(@first)]
    :first => @first[dagger.division(@first)..]
    :second => @second[..]
  }
}

// How many words of its half come before a line.
fn Verse.line_start(self, role: Role) -> Size {
  if role is :first { dagger.flex_size(@first) } else { 0 }
}

// Turns a word's position in its line into its position in its half.
pub fn Verse.position_in_half(self, role: Role, in_line: Size) -> Size {
  @line_start(role) + in_line
}

// Turns it back, and says which line the word is in.
pub fn Verse.position_in_line(self, side: Side, in_half: Size) -> (Role, Size) {
  role = Role.all.last_where(each => each.side == side and @line_start(each) <= in_half)
    else panic("each half has a line that starts at its first word")
  (role, in_half - @line_start(role))
}

pub fn Verse.is_divided(self, side: Side) -> Bool { side is :first and @has_flex() }

pub fn Verse.has_stray_dagger(self, side: Side) -> Bool {
  dagger.count(@half(side)) > 0 and not @is_divided(side)
}

pub fn Verse.words(self) -> List<Word> { @first + @second }

pub fn Verse.mark_count(self) -> Int {
  @first.sum(each => each.marks.size) + @second.sum(each => each.marks.size)
}

// How many of its words have a reading for just that place.
pub fn Verse.reading_count(self) -> Int { @words().count(each => each.own_reading is not none) }

// Places a mark on the syllable, or lifts the one that's there. A line has one bar, so placing a
// bar moves any other.
pub fn Verse.toggle_mark(edit self, role: Role, syllable: Syllable, kind: MarkKind) {
  edit words = @line(role)
  if words[syllable.word_index].has_mark(kind, syllable.span) {
    words[syllable.word_index].lift_marks(
      mark => mark.kind == kind and syllable.span.has(mark.letter)
    )
    return
  }

  if kind is :bar {
    for edit each in words { each.lift_marks(mark => mark.kind is :bar) }
  }

  words[syllable.word_index].place_mark(Mark { kind, letter: syllable.span.start })
}

// Sets or clears how a word is said in this one place. Each of its parts keeps its own share.
pub fn Verse.set_reading(edit self, role: Role, whole: Parts, reading: Reading?) {
  var span = Span {}
  for edit part in @line(role)[whole.start..whole.end] {
    span = Span { start: span.end, end: span.end + part.letter_count() }
    part.own_reading = reading?.within(span)
  }
}

pub fn Verse.clear_marks(edit self, role: Role) {
  for edit each in @line(role) { each.marks.clear() }
}

// Gives a line the hand marks of another that has the same words, in place of its own.
pub fn Verse.copy_marks(edit self, role: Role, model: [Word]) {
  claim @number == (old self).number
  claim word.differ_only_in_marks(@first, (old self).first)
    and word.differ_only_in_marks(@second, (old self).second)
  claim @words_in(role).size == model.size
    and every at, each in @words_in(role) { each.marks == model[at].marks }
  claim every other: Role {
    other == role or @words_in(other) == (old self).words_in(other)
  }

  spec earlier = @first
  word.copy_marks(edit @line(role), model)
  proof dagger.marks_move_no_flex(@first, earlier)
}
