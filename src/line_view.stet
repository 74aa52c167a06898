// Draws one line of a verse, with its notes above its words.
import extra/term_ui as ui
import extra/tui { Frame, Style }
import ./layout { Cell, Margins, ShownLine }
import ./pointing { Pointed }
import ./psalm { LineId, Psalm }

const proposed = Style { color: :cyan }
const by_hand = Style { color: :yellow, bold: true }
const widest_letter = 2

// `cursor` is the selected syllable, if it's in this line.
pub fn show(source: Psalm, id: LineId, cursor: Size?, window: (Size, Size), is_being_typed: Bool) {
  (columns, height) = window
  number = "{source.verse_number(id.verse)}".pad_start(3)
  left = number.size + 3

  // The bar's column doesn't depend on the words, so that it holds still while they're typed.
  margins = Margins {
    left,
    bar: max(columns * 11 / 20, left + widest_letter),
    right: columns - layout.star.size - 1,
  }

  if margins.right - margins.bar < widest_letter {
    return ui.text("Too narrow", style: ui.theme().error)
  }

  shown = ShownLine.new(source, id)
  all_rows = shown.rows(margins)
  rows = all_rows[first_row_shown(all_rows, cursor, height)..]
  ui.canvas(height: :fixed(2 * max(rows.size, 1)), (edit frame) => {
    if cursor is not none { frame.put(0, 1, ">", Style { bold: true }) }
    for at, row in rows {
      for cell in row {
        draw(edit frame, 2 * at, cell, shown.line.syllables[cell.syllable], cursor)
      }
    }

    if source.is_opening(id) { frame.put(1, 1, number, Style { dim: true }) }
    if rows.last() is some(row) {
      end = row[0].column + layout.width(row)
      frame.put(end, 2 * rows.size - 1, layout.ending(id.role), Style {})
    }
  })

  if shown.flag_text() is some(text) and not (shown.line.flag == :empty and is_being_typed) {
    ui.row(() => {
      ui.label("", width: :fixed(left))
      ui.text(text, style: ui.theme().error, width: :fill)
    })
  }
}

// A line that's taller than the window scrolls to keep the cursor in view.
fn first_row_shown(rows: [layout.Row], cursor: Size?, height: Size) -> Size {
  cursor_row = rows.find_where(row => row.any(cell => cursor == cell.syllable)) else return 0
  max(cursor_row + 1 - max(height / 2, 1), 0)
}

fn draw(edit frame: Frame, top: Int, cell: Cell, pointed: Pointed, cursor: Size?) {
  syllable = pointed.syllable
  if cell.is_bar {
    (glyph, style) = if syllable.has_hand_bar { ("‖", by_hand) } else { ("|", proposed) }
    return frame.put(cell.column, top + 1, glyph, style)
  }

  if not cell.music.is_empty() {
    frame.put(
      cell.column,
      top,
      cell.music,
      if syllable.has_hand_accent { by_hand } else { proposed },
    )
  } else if syllable.stress is :unknown and not cell.is_continued {
    frame.put(cell.column, top, "?", Style { color: :magenta })
  } else if syllable.stress is :stressed and cursor is not none and not cell.is_continued {
    frame.put(cell.column, top, "/", Style { dim: true })
  }

  frame.put(cell.column, top + 1, cell.text.trim_end(), Style {
    color: if syllable.stress is :unknown { :magenta } else { :usual },
    bold: pointed.has_accent,
    underline: syllable.has_hand_accent,
    reverse: cursor == cell.syllable,
  })
}
