// Psalms for the other tests.
import ./psalm { Psalm }
import ./verse { Verse }

pub fn psalm_of(verses: [Str]) -> Psalm {
  Psalm { ..Psalm.new(), verses: verses.map(text => Frozen.of(Verse.parse(text))) }
}

pub fn shepherd() -> Psalm {
  psalm_of([
    "The Lord is my shepherd; * therefore can I lack nothing.",
    "He shall feed me in a green pasture, * and lead me forth beside the waters of comfort.",
  ])
}
