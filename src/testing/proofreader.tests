// Reads a sheet or a screen as a singer would, by what stands over what. It uses no layout code.
import unicode
import ../pointing { Pointed }
import ../psalm { LineId, Psalm }
import ../word { Word }

// Some text, and what's written above it: a syllable and its notes, or two whole rows.
pub data Stack { below: Text, above: Text = "" }

fn begins_verse(source: Psalm, id: LineId) -> Bool {
  source.line_ids().first_where(other => other.verse == id.verse) == id
}

// A line's words, less the † that divides its half.
pub fn words_of(source: Psalm, id: LineId) -> List<Word> {
  is_divided = id.role is not :second and source.line_ids().has(LineId { ..id, role: :flex })
  source.words(id).map(each => {
    if not is_divided { return copy each }
    Word { ..each, before: each.before.replace("†", ""), after: each.after.replace("†", "") }
  })
}

// A syllable with its word's punctuation, under its notes or else its hand-placed accent.
pub fn syllable_stack(words: [Word], pointed: Pointed) -> Stack {
  (own, span) = (words[pointed.syllable.word_index], pointed.syllable.span)
  var parts = word.letters(own.spelling).map(letter => copy letter)
  parts[0].insert(0, own.before)
  parts[parts.size - 1].add(own.after)

  notes = pointed.notes.map(note => match note.kind {
    :accented => "^{note.pitch}"
    :slurred => "~{note.pitch}"
    :plain | :spare => "{note.pitch}"
  })

  Stack {
    below: parts[span.start..span.end].join(""),
    above: if notes.is_empty() and pointed.has_accent { "^" } else { notes.join("") },
  }
}

pub type Medium = sheet | screen(is_selected: Bool)

// All that a singer should find in one line. `number` is its verse's.
pub fn expected_stacks(source: Psalm, id: LineId, number: Int, medium: Medium) -> List<Stack> {
  (words, line) = (words_of(source, id), source.line(id))
  (is_screen, is_selected) = (medium is :screen(_), medium is :screen(true))
  var stacks = List<Stack>()
  if is_selected { stacks.push(Stack { below: ">" }) }
  if begins_verse(source, id) { stacks.push(Stack { below: "{number}" }) }

  for pointed in line.syllables {
    syllable = pointed.syllable
    if pointed.has_bar {
      stacks.push(Stack { below: if is_screen and syllable.has_hand_bar { "‖" } else { "|" } })
    }

    var stack = syllable_stack(words, pointed)
    if stack.above.is_empty() and syllable.stress is :unknown and is_screen { stack.above = "?" }
    if stack.above.is_empty() and syllable.stress is :stressed and is_selected { stack.above = "/" }
    stacks.push(stack)
  }

  if id.role is :flex { stacks[stacks.size - 1].below.add("†") }
  if id.role is :first and not (is_screen and words.is_empty()) {
    stacks[stacks.size - 1].below.add("*")
  }

  if line.flag is some(flag) { stacks.push(Stack { below: "! {flag.message(words)}" }) }
  stacks
}

// What's in each column of a row. A wide letter's second column is blank.
fn columns_of(row: Str) -> List<Text> {
  var columns = List<Text>()
  for letter in unicode.graphemes(row) {
    columns.push(letter)
    columns.grow_by(unicode.display_width(letter) - 1, " ")
  }

  columns
}

pub fn columns_with(row: Str, letter: Str) -> List<Int> {
  columns = columns_of(row)
  List.filled_by(columns.size, at => Int(at)).filter(at => columns[at] == letter)
}

// Spaces and hyphens come and go with the layout.
fn is_ink(letter: Str) -> Bool { letter is not " " | "-" }

pub fn ink_of(text: Str) -> List<Text> { columns_of(text).filter(letter => is_ink(letter)) }

// The rows must have just what's expected, once each and in order. What goes above a syllable must
// begin at its first letter, and end before the next syllable's.
pub fn check(rows: [Stack], expected: [Stack]) {
  var above = List<Text>(), below = List<Text>()
  for row in rows {
    above.append(columns_of(row.above))
    below.append(columns_of(row.below))
    end = max(above.size, below.size) + 1
    above.grow_to(end, " ")
    below.grow_to(end, " ")
  }

  expect ink_of(below.join("")).join("") == expected.flat_map(each => ink_of(each.below)).join("")

  inked = List.filled_by(below.size, at => at).filter(at => is_ink(below[at])) + [below.size]
  expect above[..inked[0]].join("").is_blank()

  var done = 0
  for each in expected {
    start = inked[done]
    done += ink_of(each.below).size
    found = above[start..inked[done]].join("")
    expect Stack { ..each, above: found.replace(" ", "") } == each
    expect found.starts_with(" ") == each.above.is_empty()

    // Notes that ran together would read as a slur.
    if each.above is not "" | "^" | "/" | "?" { expect found.ends_with(" ") }
  }
}
