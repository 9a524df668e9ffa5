// What the screen shows, and what each key does.
import extra/term_ui as ui
import extra/tui { Style }
import ./align { Dispute }
import ./app { App }
import ./study { CaseId }

const filters: [Dispute?; 5] = [none, :edges, :kind, :edges_and_kind, :one_sided]

// This runs again after every key, so it changes the state only inside a handler.
pub fn show(edit app: App) {
  filter_tabs(edit app)
  queue_panel(edit app)
  if ui.is_pressed(:char('q'), help: "quit") { ui.quit() }
  ui.key_help()
}

fn filter_tabs(edit app: App) {
  titles = filters.map(filter => {
    count = app.study.cases.count(case => filter is none or filter == case.dispute)
    "{filter?.title else "all"} {count}"
  })

  current = filters.find(app.filter) else panic("every filter has a tab")
  var chosen: Size = current
  ui.tabs("filter", titles.map(title => title[..]), edit chosen, takes_focus: false)
  if chosen != current { app.set_filter(filters[chosen]) }
}

fn queue_panel(edit app: App) {
  ui.panel("Queue", width: :fill, height: :fill, () => {
    row = ui.list("queue", app.queue.size, app.row, at => queue_row(app, app.queue[at]))
    if row != app.row { app.select(row) }
  })
}

fn queue_row(app: App, id: CaseId) {
  dispute = app.study.cases[id].dispute
  phrase = app.study.transcript_of(id).phrase(app.study.group_of(id))
  ui.row(gap: 1, () => {
    ui.label(dispute.title, style: Style { dim: true }, width: :fixed(10))
    ui.label(phrase.replace("\n", " "), width: :fill)
  })
}
