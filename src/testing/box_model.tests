// A plain model of the box in which a verse is typed. Each letter knows which word it came from.
import unicode
import ../verse { Verse }
import ../word { Word }
import ./key

data Letter { text: Text, origin: Size? = none }

pub type Typist { original: List<Word>, before: List<Letter>, after: List<Letter> = [] }

fn letters_of(text: Str) -> List<Letter> { word.letters(text).map(each => Letter { text: each }) }

// Finds each word's letters, from the end so as to pass a verse's number. A word that's all
// punctuation has none.
fn positions_of(words: [Word], letters: [Letter]) -> List<List<Int>> {
  var positions = List.filled(words.size, List<Int>()), at = letters.size
  for index, each in reverse words {
    if not each.spelling.chars.any(char => unicode.is_letter(char) or char.is_digit()) { continue }
    for wanted in reverse word.letters(each.spelling) {
      at = letters[..at].find_last_where(letter => letter.text == wanted)
        else panic("{each.spelling} wasn't typed")
      positions[index].push(at)
    }
  }

  positions
}

pub fn Typist.new(opened: Verse) -> Typist {
  var before = letters_of(opened.text())
  for origin, positions in positions_of(opened.words(), before) {
    for at in positions { before[at].origin = origin }
  }

  Typist { original: opened.words(), before }
}

pub fn Typist.move_to(edit self, cursor: Size) {
  @before.append(@after)
  @after = @before.split_off(cursor)
}

fn Typist.erase_while(edit self, is_erased: fn(Str) -> Bool) {
  while @before.last() is some(letter) and is_erased(letter.text) { _ = @before.pop() }
}

fn is_spoken(letter: Str) -> Bool { letter.chars.any(char => word.is_spoken_char(char)) }

fn Typist.erase_word(edit self) {
  @erase_while(letter => not is_spoken(letter))
  @erase_while(letter => is_spoken(letter))
}

fn Typist.turn_around(edit self) { (@before, @after) = (@after.reversed(), @before.reversed()) }

pub fn Typist.press(edit self, keys: Str) {
  match keys {
    key.left => if not @before.is_empty() { @move_to(@before.size - 1) }
    key.right => if not @after.is_empty() { @move_to(@before.size + 1) }
    key.to_start => @move_to(0)
    key.to_end => @move_to(@before.size + @after.size)
    key.backspace => _ = @before.pop()
    key.delete => if not @after.is_empty() { _ = @after.remove(0) }
    key.erase_before => @before.clear()
    key.erase_after => @after.clear()
    key.erase_word => {
      @erase_while(letter => letter == " ")
      @erase_while(letter => letter != " ")
    }
    _ if keys == key.alt(key.backspace) => @erase_word()
    _ if keys == key.alt("d") => {
      @turn_around()
      @erase_word()
      @turn_around()
    }
    else => @before.append(letters_of(key.text_of(keys)))
  }
}

fn is_same_word(one: Word, other: Word) -> Bool {
  one.key() == other.key() and one.marks == other.marks and one.own_reading == other.own_reading
}

// `words` are what the desk has made of the text.
pub fn Typist.check(self, words: [Word]) {
  // A word that the typing has left whole has just the marks that it had.
  letters = @before + @after
  for index, positions in positions_of(words, letters) {
    origin = letters[positions.first() else continue].origin else continue
    if positions.size == @original[origin].letter_count()
        and positions.all(at => letters[at].origin == origin) {
      expect is_same_word(words[index], @original[origin])
    }
  }

  // No mark is made up, copied, moved to another word or letter, or moved past another mark.
  var next = 0
  for each in words.filter(each => not each.marks.is_empty() or each.own_reading is not none) {
    while next < @original.size and not is_same_word(each, @original[next]) { next += 1 }
    expect next < @original.size
    next += 1
  }
}
