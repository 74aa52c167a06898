// What the screen shows, and what each key does.
import extra/term_ui as ui
import ./app { App }

pub fn show(edit app: App) {
  ui.label(app.psalm.chant.name)
  ui.label("{app.psalm.chant.first.notation()}  *  {app.psalm.chant.second.notation()}")
  ui.spacer()
  if ui.is_pressed(:char('q'), help: "quit") { ui.quit() }
  ui.key_help()
}
