// Everything that's saved in a psalm's file. Proposed marks aren't, since they follow from the
// rest.
import json { Json }
import ./chant { Chant, Role }
import ./dagger
import ./intonation { Intoned }
import ./lexicon { Readings }
import ./pointing { Line, Obstacle }
import ./verse { Verse }
import ./word { Word }

pub data Psalm {
  title: Text,
  chant: Chant,
  own_chants: List<Chant> = [],
  intoned: Intoned = :no_verse,
  taught: Readings = Map(),
  verses: List<Frozen<Verse>>,  // The versions that undo keeps share their unchanged verses.
}

pub Psalm is Json { is_saved = true }

// Names one line of one verse.
pub data LineId { verse: Size = 0, role: Role = :first }

pub fn Psalm.new() -> Psalm { Psalm { title: "", chant: chant.tones[0], verses: [] } }

// A file holds a copy of its chant. In an old one, a built-in tone has no intonation or flex.
pub fn Psalm.from_json(saved: [u8]) -> Psalm {
  var opened = json.decode_saved<Psalm>(saved)
  if opened.own_chants.has(opened.chant) { return opened }

  for tone in chant.tones {
    if opened.chant == (Chant { ..tone, intonation: [], flex: [] }) { opened.chant = tone }
  }

  opened
}

pub fn Psalm.to_json(self) -> Text { json.encode(self) + "\n" }

// Every line, in the order that they're sung.
pub fn Psalm.line_ids(self) -> List<LineId> {
  claim every id: LineId { result.has(id) == @has_line(id) }
  claim every at in 1..result.size { result[at - 1].is_before(result[at]) }

  var ids = List<LineId>()
  for verse, whole in @verses {
    if whole.value.has_flex() { ids.push(LineId { verse, role: :flex }) }
    ids.push(LineId { verse, role: :first })
    ids.push(LineId { verse, role: :second })
  }

  ids
}

pub spec fn Psalm.has_line(self, id: LineId) -> Bool {
  @verses.get(id.verse) is some(whole)
    and (id.role is not :flex or dagger.flex_size(whole.first) > 0)
}

pub fn LineId.is_before(self, other: LineId) -> Bool {
  @verse < other.verse or (@verse == other.verse and Int(@role) < Int(other.role))
}

// Whether its verse begins with this line.
pub fn Psalm.is_opening(self, id: LineId) -> Bool { id.role == @verses[id.verse].value.opening() }

pub fn Psalm.words(self, id: LineId) -> [Word] {
  claim @verses.get(id.verse) is some(whole)
    and result == match id.role {
      :flex => whole.first[..dagger.flex_size(whole.first)]
      :first => whole.first[dagger.flex_size(whole.first)..]
      :second => whole.second[..]
    }

  claim result == @words_in(id)

  @verses[id.verse].value.line(id.role)
}

// The same for proofs. A line that isn't there has no words.
pub spec fn Psalm.words_in(self, id: LineId) -> [Word] {
  if @verses.get(id.verse) is some(whole) { whole.value.words_in(id.role) } else { [] }
}

// However a first half is divided, the choir sings each of its words once and in order.
pub proof fn lines_hold_every_word(source: Psalm, verse: Size) {
  require verse < source.verses.size

  claim if source.words(LineId { verse, role: :flex }) returns flex {
    if source.words(LineId { verse, role: :first }) returns rest {
      flex + rest == source.verses[verse].first
        and source.has_line(LineId { verse, role: :flex }) == (flex.size > 0)
    }
  }
}

// Whether it's one of the two lines of a half that has a flex.
pub fn Psalm.is_divided(self, id: LineId) -> Bool {
  @verses[id.verse].value.is_divided(id.role.side)
}

// What keeps a line from being pointed, whatever its syllables are.
fn Psalm.obstacle(self, id: LineId) -> Obstacle? {
  if @words(id).any(each => each.has_star()) { return :stray_star }
  if @verses[id.verse].value.has_stray_dagger(id.role.side) { return :stray_dagger }
  if id.role is :flex and @chant.flex.is_empty() { :no_flex } else { none }
}

// The screen and the sheet both show this line.
pub fn Psalm.line(self, id: LineId) -> Line {
  // Its syllables are those of all the line's words, and they're pointed to that line's closing.
  spec shown = result.syllables.map(pointed => pointed.syllable)
  spec closing = match id.role {
    :flex => @chant.flex[..]
    :first => @chant.first.closing[..]
    :second => @chant.second.closing[..]
  }

  spec has_star = any each in @words(id) {
    each.before.has('*') or each.spelling.has('*') or each.after.has('*')
  }

  spec whole = @verses[id.verse].value
  spec is_intoned = (@intoned is :every_verse or (@intoned is :first_verse and id.verse == 0))
    and id.role == if dagger.flex_size(whole.first) > 0 { Role.flex } else { Role.first }
  spec plain = pointing.point(shown, closing, @obstacle(id))

  claim shown == pointing.syllables_of(@words(id), @taught)
  claim result == if is_intoned { intonation.intone(plain, @chant.intonation) } else { plain }

  // Intoned or not, the choir gets the same bar and accents, and the same notes from the bar on.
  claim if result.flag is none {
    plain.flag is none and every at, pointed in result.syllables {
      pointed.has_bar == plain.syllables[at].has_bar
        and pointed.has_accent == plain.syllables[at].has_accent
        and (plain.syllables[at].notes.is_empty() or pointed.notes == plain.syllables[at].notes)
    }
  }

  // The choir is never given notes for a line with a star in it, at which they'd pause.
  claim has_star == (result.flag is some(:blocked(:stray_star)))

  // Nor for one with any † but the one that divides a first half, or a flex that the chant lacks.
  spec has_stray_dagger = if id.role is :second {
    dagger.count(whole.second) > 0
  } else {
    dagger.count(whole.first) > 0 and dagger.flex_size(whole.first) == 0
  }

  claim (result.flag is some(:blocked(:stray_dagger))) == (has_stray_dagger and not has_star)
  claim (result.flag is some(:blocked(:no_flex)))
    == (id.role is :flex and @chant.flex.is_empty() and not has_star and not has_stray_dagger)

  // Whatever the chant, each mark that she placed shows on the syllable that has its letter.
  claim every word_index, each in @words(id) {
    every mark in each.marks {
      any pointed in result.syllables {
        pointed.syllable.word_index == word_index
          and pointed.syllable.span.has(mark.letter)
          and if mark.kind is :bar { pointed.has_bar } else { pointed.has_accent }
      }
    }
  }

  // No letter is left unsung, and none is sung twice or out of its turn.
  claim every word_index, each in @words(id) {
    every letter in 0..word.letters(each.spelling).size {
      any syllable in shown {
        syllable.word_index == word_index and syllable.span.has(letter)
      }
    }
  }

  claim every at, later in shown {
    every before in 0..at { pointing.is_before(shown[before], later) }
  }

  words = @words(id)
  syllables = pointing.syllables_of(words, @taught)
  prove every word_index, each in words {
    every mark in each.marks {
      mark.letter < each.letter_count() and any syllable in syllables {
        syllable.word_index == word_index and syllable.span.has(mark.letter)
      }
    }
  }

  line = pointing.point(syllables, @chant.closing(id.role), @obstacle(id))
  if @intoned.includes(id.verse) and @is_opening(id) {
    intonation.intone(line, @chant.intonation)
  } else {
    line
  }
}

pub fn Psalm.flagged(self) -> List<LineId> {
  claim every id in @line_ids() { result.has(id) == (@line(id).flag is not none) }

  @line_ids().filter(id => @line(id).flag is not none)
}

pub fn Psalm.verse_number(self, index: Size) -> Int {
  for at, earlier in reverse @verses[..index + 1] {
    if earlier.number is some(number) { return Int(number) + index - at }
  }

  index + 1
}

pub fn Psalm.chants(self) -> List<Chant> { @own_chants + chant.tones }

pub fn Psalm.choose_chant(edit self, take chosen: Chant) {
  // The words, their syllables and the hand marks all stay as they were.
  claim identical(self, Psalm { ..old self, chant: old chosen })

  @chant = chosen
}

// Adds one of the director's own chants and chooses it. `replaces` is its position, if it's a
// revision.
pub fn Psalm.define_chant(edit self, defined: Chant, replaces: Size?) {
  claim identical(self, Psalm { ..old self, chant: defined, own_chants: @own_chants })

  // Her other chants are kept.
  claim @own_chants.has(defined)
    and every at, earlier in old @own_chants { replaces == at or @own_chants.get(at) == earlier }

  if replaces is some(at) { @own_chants[at] = defined } else { @own_chants.push(defined) }
  @choose_chant(defined)
}

// Copies another psalm's taught words and chants, except where this one has its own.
pub fn Psalm.borrow_from(edit self, other: Psalm) {
  for key, reading in other.taught {
    if not @taught.has(key) { @taught[key] = reading }
  }

  for offered in other.own_chants {
    if not @own_chants.any(own => own.name == offered.name) { @own_chants.push(offered) }
  }
}
