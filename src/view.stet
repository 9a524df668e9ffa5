// What the screen shows, and what each key does.
import extra/term_ui as ui
import ./marks { Mark }

pub fn show(marks: [Mark]) {
  ui.panel("Marks", height: :fill, () => ui.scroll_list("marks", marks.size, at => {
    ui.label("{marks[at].label} ({marks[at].phrase})")
  }))

  if ui.is_pressed(:char('q'), help: "quit") { ui.quit() }
  ui.key_help()
}
