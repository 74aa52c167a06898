// The boxes that open over the verses.
import unicode
import extra/term_ui as ui
import extra/tui { Run, Style }
import ./app { App }
import ./chant_form { ChantForm }
import ./lesson { Lesson }
import ./word

const help = """
  Reading a line
    |       The choir leaves the reciting note here. ‖ is a bar of yours.
    ^D ~C   An accented note, and the note after it. ^D~C is both notes
            on one syllable. Your own accents are underlined.
    /  ?    A stressed syllable, and a word that the desk doesn't know.
    †       A flex: a first half stops for breath, and is two lines. Any
            other † is flagged. A pasted line that ends in † runs on.
    !       The line is flagged: it doesn't fit, so nothing is proposed.

  Pointing it
    ↑↓ ←→   Choose a line, and a syllable in it.
    |  ^    Place or lift your own bar or accent. x lifts all in the line.
    m       Copy your marks in this line to its repeats, so they match.
    f       Put the † after this word, or lift it. You can also type it.
    o       Intone no verse, the first or all. The opening notes are sung
            only if they all fit before the bar of the verse's first line.
    w       Set the word's syllable breaks and stresses.
    n       Go to the next flagged line. If its stresses don't fit, change
            one with w, or put an accent where you want it with ^.
    c       Choose a chant, or describe your own. Your marks are kept.
    p       Write the choir's sheet to a text file.
  Your work is saved as you go.
  """

pub fn show(edit app: App) {
  match app.dialog else return {
    :lesson(_) => box(edit app, "Syllables and stresses", teach)
    :chant_menu(_) => box(edit app, "Choose a chant", choose_chant)
    :chant_form(_) => box(edit app, "Describe a chant", describe_chant)
    :title(_) => box(edit app, "The sheet's heading", retitle)
    :replace_sheet(_) => box(edit app, "The sheet", confirm_sheet)
    :help => box(edit app, "Help (Esc closes)", (edit _app) => ui.text(help))
  }
}

fn box(edit app: App, title: Str, contents: fn(edit App)) {
  ui.dialog(title, title, width: :fixed(76), gap: 1, () => {
    contents(edit app)
    if ui.is_pressed(:escape) { app.dialog = none }
  })
}

fn hint(text: Str) { ui.text(text, style: ui.theme().muted) }

fn teach(edit app: App) {
  some(:lesson(lesson)) = edit app.dialog else return
  ui.column(padding: (2, 0), () => divided_word(lesson))
  hint("""
    ←→ move   - break before this letter   Space stress this syllable
    Enter use everywhere   h use only here   Esc cancel
    """)

  if ui.is_pressed(:left) { lesson.step(-1) }
  if ui.is_pressed(:right) { lesson.step(1) }
  if ui.is_pressed(:char('-')) { lesson.toggle_break() }
  if ui.is_pressed(:char(' ')) { lesson.toggle_stress() }

  reading = lesson.reading
  if ui.is_pressed(:enter) { app.teach(reading, :everywhere) }
  if ui.is_pressed(:char('h')) { app.teach(reading, :here) }
}

fn divided_word(lesson: Lesson) {
  letters = word.letters(lesson.spelling)
  var stresses = "", runs = List<Run>()
  for span in lesson.spans() {
    if span.start > 0 { runs.push(Run { text: " - " }) }
    bold = lesson.reading.is_stressed(span)
    if bold {
      stresses = unicode.pad_end(stresses, tui.row_width(runs)) + "/"
    }

    for at in span.start..span.end {
      runs.push(Run { text: letters[at], style: Style { bold, reverse: at == lesson.letter } })
    }
  }

  ui.label(stresses)
  ui.styled_text(runs)
}

fn choose_chant(edit app: App) {
  some(:chant_menu(menu)) = edit app.dialog else return
  selected = ui.list("chants", menu.choices.size, menu.selected, height: :fixed(12), at => {
    choice = menu.choices[at]
    ui.row(style: Style { reverse: at == menu.selected }, () => {
      ui.label(choice.chant.name, width: :fill)
      ui.label(if choice.flagged == 0 { "every line fits" } else { "{choice.flagged} flagged" })
    })

    hint("  {choice.chant.notation()}")
  })

  menu.selected = selected
  hint("↑↓ move   Enter choose   n new chant   e edit   Esc cancel")

  chosen = menu.choices[selected].chant
  if ui.is_pressed(:enter) { app.choose_chant(chosen) }
  if ui.is_pressed(:char('n')) { app.dialog = :chant_form(ChantForm.starting_from(chosen)) }
  if ui.is_pressed(:char('e')) {
    app.dialog = :chant_form(ChantForm.revising(app.psalm, selected))
  }
}

// Returns true at Enter.
fn field(name: Str, edit value: Text) -> Bool {
  var is_submitted = false
  ui.row(() => {
    ui.label(name, style: Style { bold: ui.has_focus(name) }, width: :fixed(13))
    is_submitted = ui.text_input(name, edit value)
  })

  is_submitted
}

fn describe_chant(edit app: App) {
  some(:chant_form(form)) = edit app.dialog else return
  hint("""
    For each half, write the reciting note, a colon, and the closing notes:
       ^A   accented: takes a stressed syllable
        B   plain: takes one syllable of any kind
       (G)  spare: sung only if there's a syllable for it
       ~G   slurred: joins the note before if there's no syllable for it
    The intonation is plain notes, and the flex is closing notes with no
    reciting note. Either may be blank.
    """)
  submissions = [
    field("Name", edit form.name),
    field("First half", edit form.first),
    field("Second half", edit form.second),
    field("Intonation", edit form.intonation),
    field("Flex", edit form.flex),
  ]
  hint("Tab next field   Enter use this chant   Esc cancel")

  described = form.to_chant(app.psalm) catch mistake {
    return ui.text(mistake.message, style: ui.theme().error)
  }

  replaces = form.replaces
  if submissions.has(true) { app.define_chant(described, replaces) }
}

fn retitle(edit app: App) {
  some(:title(title)) = edit app.dialog else return
  if field("Title", edit title) { app.set_title(copy title) }
}

fn confirm_sheet(edit app: App) {
  some(:replace_sheet(name)) = copy app.dialog else return
  ui.text("Replace {name}? It's an earlier sheet, or it has been changed outside the desk.")
  hint("y replace it   Any other key leaves it as it is")

  ui.intercept_keys(event => {
    match event {
      :key(:char('c'), :ctrl) => return false
      :key(:char('y'), :plain) => app.sheet_request = :confirmed
      :key(_, _) => app.tell("{name} is left as it was.")
      else => return false
    }

    app.dialog = none
    true
  })
}
