// The editor, in which the senior speaker adjusts a case's marks.
part of view

fn editor_screen(edit app: App) {
  editor_top_row(app)
  case_panel(app)
  ui.row(height: :percent(lower_row_percent), () => {
    editor_help_panel()
    precedents_panel(app)
  })

  editor_keys(edit app)
  case_keys(edit app)
}

fn editor_top_row(app: App) {
  draft = app.draft else return
  ui.row(() => {
    ui.label(" Adjusting {draft_subject(draft)}", width: :fill)
    if app.checklist is some(list) {
      ui.label(" for {list.chosen_cases().size.with_noun("case")}   ")
    }

    progress_label(app)
  })
}

fn draft_subject(draft: Draft) -> Text {
  if draft.marks.get(draft.current) is some(mark) { marks.describe([mark]) } else { "the edges" }
}

fn editor_keys(edit app: App) {
  if ui.is_pressed(:enter, help: "rule this way") {
    if app.checklist is none { app.accept_draft() } else { app.accept_draft_on_chosen() }
  }

  if ui.is_pressed(:escape, help: "cancel") { app.draft = none }
  if ui.is_pressed(:left) { app.move_edge(:back, :word) }
  if ui.is_pressed(:right) { app.move_edge(:forward, :word) }
  if ui.is_pressed(:char(',')) { app.move_edge(:back, :letter) }
  if ui.is_pressed(:char('.')) { app.move_edge(:forward, :letter) }
  if ui.is_pressed(:char('l')) { app.change_label(:forward) }
  if ui.is_pressed(:char('L')) { app.change_label(:back) }
  if ui.is_pressed(:char('1')) { app.restart_draft(:first) }
  if ui.is_pressed(:char('2')) { app.restart_draft(:second) }

  edit draft = app.draft else return
  if ui.is_pressed(:up) { draft.choose_edge(:back) }
  if ui.is_pressed(:down) { draft.choose_edge(:forward) }
  if ui.is_pressed(:char('x')) { draft.remove_mark() }
}

const editor_help = [
  ("← →", "move the edge by a word"),
  (", .", "move it by a letter"),
  ("↑ ↓", "choose another edge"),
  ("l L", "next or previous label"),
  ("x", "remove this mark"),
  ("1 2", "start from that version"),
]

fn editor_help_panel() {
  ui.panel("Keys", width: :percent(45), padding: (1, 0), () => {
    for (keys, action) in editor_help { ui.label("{keys.pad_end(4)} {action}") }
  })
}
