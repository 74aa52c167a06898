// The choir's sheet, as plain text for a fixed-width font.
import unicode
import unicode/wrapping
import ./chant
import ./layout { Cell, Margins, ShownLine }
import ./psalm { LineId, Psalm }
import ./word

// These fit both A4 and Letter paper, at a printer's usual size for plain text.
const page_width = 76
const page_height = 60
const form_feed = "\x0c"

// Puts every bar in one column, as far left as the recitations allow. If there isn't room for
// everything, the recitations wrap first, but they keep at least half of the page.
fn margins_for(source: Psalm) -> Margins {
  var left = 0, longest_recitation = 0, longest_closing = 0
  for id in source.line_ids() {
    (recitation, closing) = ShownLine.new(source, id).cells()
    left = max(left, "{source.verse_number(id.verse)}  ".size)
    longest_recitation = max(longest_recitation, layout.width(recitation))
    longest_closing = max(longest_closing, layout.width(closing))
  }

  right = page_width - layout.star.size
  bar = min(left + longest_recitation, max(right - longest_closing, page_width / 2))
  Margins { left, bar, right }
}

fn set_row(label: Str, row: [Cell], text_of: fn(Cell) -> Text) -> Text {
  var text = copy label
  for cell in row { text = unicode.pad_end(text, cell.column) + text_of(cell) }
  text.trim_end()
}

fn paragraph(text: Str, indent: Int = 0) -> List<Text> {
  rows =
    wrapping.at_spaces(text, F64(page_width - indent), part => F64(unicode.display_width(part)))
  rows
    .flat_map(row => layout.cut_text(row, page_width - indent))
    .map(row => " ".repeat(indent) + row)
}

fn line_rows(source: Psalm, id: LineId, margins: Margins) -> List<Text> {
  shown = ShownLine.new(source, id)
  var label = if source.is_opening(id) { "{source.verse_number(id.verse)}" } else { "" }
  var rows = List<Text>()
  for row in shown.rows(margins) {
    if row.any(cell => not cell.music.is_empty()) {
      rows.push(set_row("", row, cell => cell.music))
    }

    rows.push(set_row(replace(edit label, ""), row, cell => cell.text))
  }

  if id.role.side is :first {
    if rows.is_empty() { rows.push(label) }
    rows[rows.size - 1].add(layout.ending(id.role))
  }

  if shown.flag_text() is some(text) { rows.append(paragraph(text, margins.left)) }

  rows
}

fn heading(source: Psalm) -> List<Text> {
  var rows = if source.title.is_empty() { List<Text>() } else { paragraph(source.title) }
  rows.append(paragraph(source.chant.name))
  rows.append(paragraph("{source.chant.first.notation()}{layout.star}", 2))
  rows.append(paragraph(source.chant.second.notation(), 2))
  if source.intoned is not :no_verse and not source.chant.intonation.is_empty() {
    rows.append(paragraph("Intonation: {source.chant.intonation.join(" ")}", 2))
  }

  if source.verses.any(each => each.value.has_flex()) and not source.chant.flex.is_empty() {
    rows.append(paragraph("Flex: {chant.notation_of(source.chant.flex)}", 2))
  }

  rows
}

pub fn render(source: Psalm) -> Text {
  var page = heading(source)
  margins = margins_for(source)
  var pages = List<List<Text>>()
  for verse in source.line_ids().chunks_by(id => id.verse) {
    rows = verse.flat_map(id => line_rows(source, id, margins))
    if page.size + 1 + rows.size > page_height { pages.push(replace(edit page, [])) }
    page.push("")
    page.append(rows)
  }

  pages.push(page)
  pages.map(rows => rows.map(row => "{word.printable(row)}\n").join("")).join(form_feed)
}
