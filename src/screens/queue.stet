// The queue of cases, which is the main screen.
part of view

fn queue_screen(edit app: App) {
  queue_top_row(edit app)
  case_panel(app)
  ui.row(height: :percent(lower_row_percent), () => {
    queue_panel(edit app)
    precedents_panel(app)
  })

  queue_keys(edit app)
  case_keys(edit app)
}

const filters: [Dispute?; 5] = [none, :edges, :kind, :edges_and_kind, :one_sided]

fn queue_top_row(edit app: App) {
  current = filters.find(app.filter) else panic("every filter has a tab")

  // These come before the tabs' own keys, which reach only the tabs that are shown.
  if ui.is_pressed(:left) and current > 0 { app.set_filter(filters[current - 1]) }
  if ui.is_pressed(:right) and current + 1 < filters.size { app.set_filter(filters[current + 1]) }

  ui.with_size(height: :fixed(1), (columns, _) => {
    spare = columns - progress(app).size
    if spare < 0 { return }
    if spare == 0 { return ui.label(progress(app), style: ruled_style) }

    ui.row(() => {
      // The count has a space on either side.
      filter_tabs(edit app, current, spare - 2)
      ui.spacer()
      progress_label(app)
    })
  })
}

// Draws as much of the tabs as fits in these columns, without cutting any.
fn filter_tabs(edit app: App, current: Size, columns: Int) {
  names = filters.map(filter => "{filter?.title else "all"}")
  all_counted = List.filled_by(filters.size, at => "{names[at]} {app.count_for(filters[at])}")
  current_alone: List<Text> = [all_counted[current]]
  current_counted = names[..current] + current_alone + names[current + 1..]

  // Each has the position in `filters` of its first tab.
  layouts: List<(Size, List<Text>)> = [
    (0, all_counted),
    (0, current_counted),
    (current, current_alone),
  ]
  (first, titles) = layouts.first_where(layout => tabs_width(layout.1) <= columns) else return
  var chosen: Size = current - first
  ui.tabs("filter", titles.map(title => title[..]), edit chosen, takes_focus: false)
  if first + chosen != current { app.set_filter(filters[first + chosen]) }
}

// `ui.tabs` puts a space on either side of each title, and one more between them.
fn tabs_width(titles: [Text]) -> Int { unicode.display_width(" {titles.join("   ")} ") }

fn queue_panel(edit app: App) {
  ui.panel("Queue", width: :percent(45), () => {
    row = ui.list("queue", app.queue.size, app.row, at => queue_row(app, app.queue[at]))
    if row != app.row { app.select(row) }
  })
}

fn queue_row(app: App, id: CaseId) {
  dispute = app.study().cases[id].dispute
  phrase = app.study().transcript_of(id).phrase(app.study().group_of(id))
  ui.row(gap: 1, () => {
    ui.label(ruling_sign(app.docket.rulings.get(id)), style: ruled_style, width: :fixed(1))
    ui.label(dispute.title, style: Style { dim: true }, width: :fixed(10))
    ui.label(marks.in_one_line(phrase), width: :fill)
  })
}

fn queue_keys(edit app: App) {
  if ui.is_pressed(:char('1'), help: app.study().researchers.first) { app.rule(:first) }
  if ui.is_pressed(:char('2'), help: app.study().researchers.second) { app.rule(:second) }
  if ui.is_pressed(:char('b'), help: "both") { app.rule(:both) }
  if ui.is_pressed(:char('e'), help: "edges") { app.start_draft() }
  if ui.is_pressed(:char('u'), help: "undo") { app.undo() }
  if ui.is_pressed(:char('f'), help: "figures") { app.show_figures() }
  if ui.is_pressed(:char('s')) { app.open_list() }
  if ui.is_pressed(:char('x')) { app.reopen() }
  if ui.is_pressed(:char('n')) { app.next_open() }
  if ui.is_pressed(:char('[')) { app.read_back() }
  if ui.is_pressed(:char(']')) { app.read_on() }
  if ui.is_pressed(:char('?'), help: "help") { app.page = help_page("{queue_help}\n\n{list_help}") }
  if ui.is_pressed(:char('q'), help: "quit") { ui.quit() }
}

const queue_help = """
  Ruling on a case
    1 2   choose that researcher's version
    b     record both versions as valid
    e     adjust the edges or the label, or remove the marks
    s     list the cases that are like it, to rule on them together
    x     open the case again
    u     undo the last change

  Moving around
    ↑ ↓   choose a case (also Page Up, Page Down, Home and End)
    ← →   list only one kind of disagreement
    n     go to the next open case
    v     view every mark of the case in full
    [ ]   read back or on in the transcript
    \{ }   scroll the earlier rulings

  The results
    f     show the agreement figures
    q     write the agreed transcripts and the figures, and quit

  Each ruling is saved as it's made, so you can stop at any time.
  """
