// The boxes that open over the verses.
import unicode
import extra/term_ui as ui
import extra/tui { Run, Style }
import ./app { App }
import ./lesson { Lesson }
import ./word

pub fn show(edit app: App) {
  match app.dialog else return {
    :lesson(_) => box(edit app, "Syllables and stresses", teach)
  }
}

fn box(edit app: App, title: Str, contents: fn(edit App)) {
  ui.dialog(title, title, width: :fixed(76), gap: 1, () => {
    contents(edit app)
    if ui.is_pressed(:escape) { app.dialog = none }
  })
}

fn hint(text: Str) { ui.text(text, style: ui.theme().muted) }

fn teach(edit app: App) {
  some(:lesson(lesson)) = edit app.dialog else return
  ui.column(padding: (2, 0), () => divided_word(lesson))
  hint("""
    ←→ move   - break before this letter   Space stress this syllable
    Enter use everywhere   h use only here   Esc cancel
    """)

  if ui.is_pressed(:left) { lesson.step(-1) }
  if ui.is_pressed(:right) { lesson.step(1) }
  if ui.is_pressed(:char('-')) { lesson.toggle_break() }
  if ui.is_pressed(:char(' ')) { lesson.toggle_stress() }

  reading = lesson.reading
  if ui.is_pressed(:enter) { app.teach(reading, :everywhere) }
  if ui.is_pressed(:char('h')) { app.teach(reading, :here) }
}

fn divided_word(lesson: Lesson) {
  letters = word.letters(lesson.spelling)
  var stresses = "", runs = List<Run>()
  for span in lesson.spans() {
    if span.start > 0 { runs.push(Run { text: " - " }) }
    bold = lesson.reading.is_stressed(span)
    if bold {
      stresses = unicode.pad_end(stresses, tui.row_width(runs)) + "/"
    }

    for at in span.start..span.end {
      runs.push(Run { text: letters[at], style: Style { bold, reverse: at == lesson.letter } })
    }
  }

  ui.label(stresses)
  ui.styled_text(runs)
}
