// How words are said: those that the desk comes with, and those that it has been taught.
import unicode
import ./word { Reading, Word }

// Readings by `Word.key`.
pub type Readings = Map<Text, Reading>

// An entry is written as in "sal-VA-tion", with its stressed syllables in capitals.
const entries: Str = embed "words.txt"
const built_in: Readings = Map.of(entries.words().list(), entry => parse_entry(entry))

fn parse_entry(entry: Str) -> (Text, Reading) {
  var key = "", reading = Reading {}
  for syllable in entry.split('-') {
    if not key.is_empty() { reading.breaks.push(key.size) }
    if syllable == syllable.upper_ascii() { reading.stresses.push(key.size) }
    key.add(syllable.lower_ascii())
  }

  (key, reading)
}

// Returns none for an unfamiliar word.
pub fn reading_of(subject: Word, taught: Readings) -> Reading? {
  // What the director has said of a word always wins over the desk's own list.
  claim if subject.own_reading is some(own) { result == own }
  claim if subject.own_reading is none and taught.get(subject.key()) is some(learned) {
    result == learned
  }

  if subject.own_reading is not none { return subject.own_reading }
  key = subject.key()
  listed(key, taught) else inflected(key, taught)
}

fn listed(key: Str, taught: Readings) -> Reading? { taught.get(key) else built_in.get(key) }

// When an ending is a syllable of its own.
type Sounded = always | after_hiss | after_hiss_and_e | after_t_or_d

// These endings never move a stress. So a form such as "pre-SENT-ed" has an entry of its own.
const endings: [(Str, Sounded); 11] = [
  ("s", :after_hiss_and_e),
  ("es", :after_hiss),
  ("'s", :after_hiss),
  ("ed", :after_t_or_d),
  ("eth", :always),
  ("est", :always),
  ("ing", :always),
  ("ness", :always),
  ("less", :always),
  ("ful", :always),
  ("ly", :always),
]

fn Sounded.applies_after(self, stem: Str) -> Bool {
  match self {
    :always => true
    :after_hiss => ["s", "x", "z", "ch", "sh"].any(end => stem.ends_with(end))
      or Sounded.after_hiss_and_e.applies_after(stem)
    :after_hiss_and_e => ["se", "ze", "ce", "ge"].any(end => stem.ends_with(end))
    :after_t_or_d => ["t", "d", "te", "de"].any(end => stem.ends_with(end))
  }
}

// Reads a listed word that has a regular ending, such as "maketh" or "praises".
fn inflected(key: Str, taught: Readings) -> Reading? {
  for (ending, sounded) in endings {
    base = key.strip_suffix(ending) else continue
    var stems: List<Text> = [base]
    if ending[0] is 'e' | 'i' { stems.push("{base}e") }

    for stem in stems {
      var reading = listed(stem, taught) else continue

      // Words such as "the" and "for" take no endings.
      if reading.stresses.is_empty() { continue }

      // A taught word's spelling doesn't say if it's like "church's" or like "Enoch's".
      if ending == "'s" and stem.ends_with("ch") and not built_in.has(stem) { continue }

      // "Trem-bling" has no more syllables than "trem-ble", nor "Jes-se's" than "Jes-se".
      absorbs_ending = ends_in_sung_e(stem, reading) and (stem != base or sounded is not :always)
      if sounded.applies_after(stem) and not absorbs_ending {
        reading.breaks.push(word.letters(sounded_base(base, ending)).size)
      }

      return reading
    }
  }

  none
}

// In "prais-es", the stem's silent e goes with the ending.
fn sounded_base(base: Str, ending: Str) -> Str {
  if ending == "s" { base.trim_suffix("e") } else { base }
}

fn is_vowel(letter: Str) -> Bool {
  unicode.nfd(letter).chars.any(char => char is 'a' | 'e' | 'i' | 'o' | 'u' | 'y' | 'æ' | 'œ')
}

// Whether a final e is the only vowel in the word's last syllable.
fn ends_in_sung_e(stem: Str, reading: Reading) -> Bool {
  letters = word.letters(stem)
  last = reading.spans(letters.size).last() else panic("a word has a syllable")
  stem.ends_with("e") and letters[last.start..].count(letter => is_vowel(letter)) == 1
}

// A rough reading for the director to correct, with a syllable for each group of vowels. It's never
// used for pointing until she has accepted it.
pub fn guess(subject: Word) -> Reading {
  vowels = word.letters(subject.key()).map(letter => is_vowel(letter))
  var reading = Reading { stresses: [0] }
  first = vowels.find(true) else return reading
  for at in first + 1..vowels.size - 1 {
    if not vowels[at] and vowels[at + 1] { reading.breaks.push(at) }
  }

  reading
}
