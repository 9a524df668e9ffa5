// The list of like cases.
part of view

fn list_screen(edit app: App) {
  list = app.checklist else return
  ui.row(() => {
    ui.label(" {list.ticked.size} of {list.cases.size} ticked", width: :fill)
    progress_label(app)
  })

  title = "Like cases ({list.row + 1} of {list.cases.size})"
  ui.panel(title, height: :fill, padding: (1, 0), () => ui.with_size((columns, rows) => {
    height = if columns < concordance.min_columns { 0 } else { rows }
    ui.canvas(
      (edit frame) => concordance.draw(edit frame, app.study(), list_rows(app, list, height))
    )
    row_keys(edit app, height)
  }))

  versions_panel(app, list.highlighted())
  list_keys(edit app, list)
}

fn list_rows(app: App, list: Checklist, height: Size) -> List<concordance.Row> {
  (first, end) = list.rows_shown(height)
  list.cases[first..end].map(id => {
    box = if list.ticked.has(id) { "[x]" } else { "[ ]" }
    signs = "{box} {ruling_sign(app.docket.rulings.get(id))}"
    concordance.Row { id, signs, is_highlighted: id == list.highlighted() }
  })
}

// Its height doesn't depend on the case, so that moving the highlight never changes a screenful.
fn versions_panel(app: App, id: CaseId) {
  tracks = tracks_of(app, id)
  ui.panel(case_title(app, id), height: :percent(25), padding: (1, 0), () => {
    ui.with_size((_, rows) => for track in tracks { track_row(track, max(rows / tracks.size, 1)) })
  })
}

fn list_keys(edit app: App, list: Checklist) {
  // The researchers' names could wrap this help, and so take rows from the list.
  if ui.is_pressed(:char('1'), help: "first") { app.rule_chosen(:first) }
  if ui.is_pressed(:char('2'), help: "second") { app.rule_chosen(:second) }
  if ui.is_pressed(:char('b'), help: "both") { app.rule_chosen(:both) }
  if ui.is_pressed(:char('e'), help: "edges") { app.start_draft_on_chosen() }
  if ui.is_pressed(:char('x')) { app.reopen_chosen() }
  if ui.is_pressed(:char('u')) { app.undo() }
  if ui.is_pressed(:char('v')) { app.page = marks_page(app, list.highlighted()) }
  if ui.is_pressed(:char('?'), help: "help") { app.page = help_page(list_help) }
  if ui.is_pressed(:enter) { app.close_list(list.highlighted()) }
  if ui.is_pressed(:escape, help: "back") or ui.is_pressed(:char('q')) {
    app.close_list(list.origin)
  }
}

const move_keys: [(tui.Key, Move); 6] = [
  (:up, :up),
  (:down, :down),
  (:page_up, :page_up),
  (:page_down, :page_down),
  (:home, :home),
  (:end, :end),
]

// The keys that depend on which rows are on the screen.
fn row_keys(edit app: App, height: Size) {
  edit list = app.checklist else return

  // This comes before any key is handled, since the key may take these rows off the screen.
  ui.intercept_keys(_ => {
    list.note_shown(height)
    false
  })

  if ui.is_pressed(:char(' '), help: "tick") { list.toggle(height) }
  if ui.is_pressed(:char('a'), help: "tick open") { list.tick_open(app.docket, height) }
  for (key, move) in move_keys {
    if ui.is_pressed(key) { list.move(move, height) }
  }

  if ui.is_pressed(:char('A')) { app.tick_all_open(height) }
}

const list_help = """
  In the list of like cases
    ↑ ↓    move the highlight (also Page Up, Page Down, Home and End)
    Space  tick or untick the highlighted case
    a      tick every open case on the screen
    A      tick every open case in the whole list
    1 2 b  rule that way on every ticked case
    e      adjust the marks of the first ticked case, and so of them all
    x      open every ticked case again
    u      undo the whole of the last step, and show it in the queue
    v      view every mark of the highlighted case in full
    Enter  go to the highlighted case, and drop the ticks
    Esc q  return to the case that you came from, and drop the ticks

  A ticked case is left as unseen until its row has been on the screen.
  """
