// Everything that's saved in a psalm's file. Proposed marks aren't, since they follow from the
// rest.
import json { Json }
import ./chant { Chant, Side }
import ./lexicon { Readings }
import ./pointing { Line }
import ./verse { Verse }
import ./word { Word }

pub data Psalm {
  title: Text,
  chant: Chant,
  own_chants: List<Chant> = [],
  taught: Readings = Map(),
  verses: List<Frozen<Verse>>,  // The versions that undo keeps share their unchanged verses.
}

pub Psalm is Json { is_saved = true }

// Names one half of one verse.
pub data Half { verse: Size = 0, side: Side = :first }

pub fn Psalm.new() -> Psalm { Psalm { title: "", chant: chant.tones[0], verses: [] } }

pub fn Psalm.from_json(saved: [u8]) -> Psalm { json.decode_saved<Psalm>(saved) }
pub fn Psalm.to_json(self) -> Text { json.encode(self) + "\n" }

// Every half, in the order that they're sung.
pub fn Psalm.halves(self) -> List<Half> {
  List.filled_by(2 * @verses.size, at => Half { verse: at / 2, side: Side.all[at % 2] })
}

// Its position in `Psalm.halves`.
pub fn Half.position(self) -> Int { 2 * @verse + Int(@side) }

pub fn Psalm.words(self, half: Half) -> [Word] { @verses[half.verse].value.half(half.side) }

pub fn Psalm.line(self, half: Half) -> Line {
  pointing.point(pointing.syllables_of(@words(half), @taught), @chant.pattern(half.side).closing)
}

pub fn Psalm.flagged(self) -> List<Half> { @halves().filter(half => @line(half).flag is not none) }

pub fn Psalm.verse_number(self, index: Size) -> Int {
  for at, earlier in reverse @verses[..index + 1] {
    if earlier.number is some(number) { return Int(number) + index - at }
  }

  index + 1
}

pub fn Psalm.chants(self) -> List<Chant> { @own_chants + chant.tones }

pub fn Psalm.choose_chant(edit self, take chosen: Chant) {
  // The words, their syllables and the hand marks all stay as they were.
  claim identical(self, Psalm { ..old self, chant: old chosen })

  @chant = chosen
}

// Adds one of the director's own chants and chooses it. `replaces` is its position, if it's a
// revision.
pub fn Psalm.define_chant(edit self, defined: Chant, replaces: Size?) {
  claim identical(self, Psalm { ..old self, chant: defined, own_chants: @own_chants })

  if replaces is some(at) { @own_chants[at] = defined } else { @own_chants.push(defined) }
  @choose_chant(defined)
}

// Copies another psalm's taught words and chants, except where this one has its own.
pub fn Psalm.borrow_from(edit self, other: Psalm) {
  for key, reading in other.taught {
    if not @taught.has(key) { @taught[key] = reading }
  }

  for offered in other.own_chants {
    if not @own_chants.any(own => own.name == offered.name) { @own_chants.push(offered) }
  }
}
