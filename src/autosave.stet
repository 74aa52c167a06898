// Keeps a psalm's file up with the desk: what's saved, when, and where it goes if it can't be.
import io
import extra/term_ui as ui
import ./app { App }
import ./psalm { Psalm }
import ./storage { PsalmFile }

const save_interval = 500ms

// What belongs in the file. `restores_verse` is whether it has a verse that's erased in the box.
data Work { psalm: Psalm, restores_verse: Bool = false }

// Undo ends with the desk, so typing that has left nothing isn't saved until it's stopped. An old
// verse is erased once it has no words, though it may have its number.
fn work_of(app: App) -> Work {
  draft = app.draft else return Work { psalm: app.psalm }
  typed = app.psalm.verses[app.cursor.line.verse].value
  is_erased = draft.original.has_words() and not typed.has_words()
  if is_erased or typed.is_blank() {
    Work { psalm: draft.before.psalm, restores_verse: is_erased }
  } else {
    Work { psalm: app.psalm }
  }
}

pub type Autosave { file: PsalmFile, was_restoring: Bool = false, error: Text = "" }

pub fn Autosave.new(take file: PsalmFile) -> Autosave { Autosave { file } }

// Runs after the view, in each pass. After a failed save it shows why, and goes on trying.
pub fn Autosave.keep_up(edit self, path: Path, app: App) {
  work = work_of(app)

  // The file may hold the last few letters of a verse that has just been erased, so that can't
  // wait.
  is_urgent = work.restores_verse and not @was_restoring
  @was_restoring = work.restores_verse

  @file.follow(work.psalm)
  if not @file.is_behind(work.psalm) { return }
  if ui.every("save", save_interval) or is_urgent {
    @error = ""
    @file.save(path, work.psalm) catch e { @error = "NOT SAVED: {e}" }
  }

  if not @error.is_empty() { ui.text(@error, style: ui.theme().error) }
}

// Returns whether the psalm is in its file. If it isn't, it's rescued under a name that begins with
// `stem`.
pub fn Autosave.finish(edit self, path: Path, stem: Str, app: App) -> Bool {
  work = work_of(app)
  @file.close(path, work.psalm) catch e {
    Log.line("pointing: can't save: {e}")
    rescue(stem, work.psalm)
    return false
  }

  true
}

// Puts work that couldn't be saved somewhere else, and says where.
fn rescue(stem: Str, unsaved: Psalm) {
  name = "{stem}.{Clock.now().seconds()}.rescued.json"
  io.save_new("./{name}", unsaved.to_json()) catch e {
    Console.print(unsaved.to_json())
    return Log.line("pointing: can't save a copy, so your psalm is printed above: {e}")
  }

  Log.line("pointing: your psalm is in {name}")
}
