// Finds where each verse of a pasted psalm begins and ends.
import ./dagger
import ./verse

fn has_divider(text: Str) -> Bool { text.has('*') or "{text} ".contains(" : ") }
fn is_numbered(text: Str) -> Bool { verse.parse_number(text.cut(' ').0) is not none }

// Each line is a verse, unless it follows a †, or follows or begins with the divider.
// In a numbered psalm, a verse may also run over several lines.
pub fn split_text(pasted: Str) -> List<Text> {
  lines = join_flexes(pasted.lines().map(line => verse.clean(line)))
  has_numbers = lines.any(line => is_numbered(line))
  var verses = List<Text>()
  for at, line in lines {
    if line.is_empty() { continue }
    if at > 0
        and not lines[at - 1].is_empty()
        and continues(verses[verses.size - 1], line, has_numbers) {
      verses[verses.size - 1].add(" {line}")
    } else {
      verses.push(line)
    }
  }

  verses
}

// This comes first, so that a flex line is known to belong to a verse with a divider of its own.
fn join_flexes(take lines: List<Text>) -> List<Text> {
  var joined = List<Text>()
  for line in take lines {
    runs_on = joined.last() is some(last) and last.ends_with(dagger.sign)
    if runs_on and not line.is_empty() and not is_numbered(line) {
      joined[joined.size - 1].add(" {line}")
    } else {
      joined.push(line)
    }
  }

  joined
}

fn continues(so_far: Str, line: Str, has_numbers: Bool) -> Bool {
  if is_numbered(line) { return false }

  // Where the break is at a star, a colon is only punctuation.
  if so_far.ends_with("*") { return not line.has('*') }
  if line.starts_with("*") { return not so_far.has('*') }
  if has_divider(so_far) and has_divider(line) { return false }
  has_numbers or so_far.ends_with(" :") or line.cut(' ').0 == ":"
}
