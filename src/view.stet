// What the screen shows, and what each key does.
import extra/term_ui as ui
import extra/tui { Style }
import ./align { Dispute, Group }
import ./app { App }
import ./docket { Ruling }
import ./marks
import ./passage { Track }
import ./study { CaseId }

const filters: [Dispute?; 5] = [none, :edges, :kind, :edges_and_kind, :one_sided]

const first_style = Style { color: :cyan }
const second_style = Style { color: :yellow }
const ruled_style = Style { color: :green }

// This runs again after every key, so it changes the state only inside a handler.
pub fn show(edit app: App) {
  ui.intercept_keys(_ => {
    app.notice.clear()
    false
  })

  ui.row(() => {
    filter_tabs(edit app)
    ui.spacer()
    ui.label("{app.docket.rulings.size} of {app.study().cases.size} ruled ", style: ruled_style)
  })

  case_panel(app)
  queue_panel(edit app)
  queue_keys(edit app)
  if app.saving is :failed(reason) {
    ui.label("Not saved: {reason}", style: Style { color: :red, bold: true })
  }

  ui.label(app.notice, style: Style { bold: true })
  ui.key_help()
}

fn queue_keys(edit app: App) {
  if ui.is_pressed(:char('1'), help: app.study().researchers.first) { app.rule(:first) }
  if ui.is_pressed(:char('2'), help: app.study().researchers.second) { app.rule(:second) }
  if ui.is_pressed(:char('b'), help: "both") { app.rule(:both) }
  if ui.is_pressed(:char('u'), help: "undo") { app.undo() }
  if ui.is_pressed(:char('x')) { app.reopen() }
  if ui.is_pressed(:char('n')) { app.next_open() }
  if ui.is_pressed(:char('[')) { app.read_back() }
  if ui.is_pressed(:char(']')) { app.read_on() }
  if ui.is_pressed(:char('q'), help: "quit") { ui.quit() }
}

fn filter_tabs(edit app: App) {
  titles = filters.map(filter => {
    count = app.study().cases.count(case => filter is none or filter == case.dispute)
    "{filter?.title else "all"} {count}"
  })

  current = filters.find(app.filter) else panic("every filter has a tab")
  var chosen: Size = current
  ui.tabs("filter", titles.map(title => title[..]), edit chosen, takes_focus: false)
  if chosen != current { app.set_filter(filters[chosen]) }
}

fn case_panel(app: App) {
  id = app.selected() else return ui.panel(
    "",
    height: :fill,
    padding: (1, 0),
    () => ui.text("There are no cases here."),
  )

  transcript = app.study().transcript_of(id)
  group = app.study().group_of(id)
  tracks = tracks_of(app, id)
  title = "Case {id + 1}: {transcript.name}, line {transcript.line_at(group.start)}"
  ui.panel(title, height: :fill, padding: (1, 0), () => {
    ui.row(gap: 2, () => {
      ui.label(heading(app, id), style: Style { bold: true }, width: :fill)
      if app.docket.rulings.get(id) is some(ruling) {
        ui.label("Ruled: {app.verdict(ruling)}", style: ruled_style)
      } else {
        ui.label("Open")
      }
    })

    ui.canvas((edit frame) => passage.draw(edit frame, transcript, tracks, app.focus))
    ui.separator()
    for track in tracks { track_row(track) }
  })
}

fn tracks_of(app: App, id: CaseId) -> List<Track> {
  group = app.study().group_of(id)
  researchers = app.study().researchers
  [
    Track { title: "1 {researchers.first}", marks: group.first, style: first_style },
    Track { title: "2 {researchers.second}", marks: group.second, style: second_style },
  ]
}

fn track_row(track: Track) {
  ui.row(gap: 1, () => {
    ui.label(track.title, style: track.style, width: :fixed(10))
    ui.label(marks.describe(track.marks), style: track.style, width: :fill)
  })
}

fn heading(app: App, id: CaseId) -> Text {
  meaning = app.study().cases[id].dispute.meaning
  if shape(app.study().group_of(id)) is some(words) { "{meaning}: {words}" } else { meaning }
}

fn shape(group: Group) -> Text? {
  match (group.first.size, group.second.size) {
    (0..=1, 0..=1) => none
    (1, many) => "one phrase against {many} parts"
    (many, 1) => "{many} parts against one phrase"
    (some_marks, others) => "{some_marks} marks against {others}"
  }
}

fn queue_panel(edit app: App) {
  ui.panel("Queue", width: :fill, height: :percent(34), () => {
    row = ui.list("queue", app.queue.size, app.row, at => queue_row(app, app.queue[at]))
    if row != app.row { app.select(row) }
  })
}

fn queue_row(app: App, id: CaseId) {
  dispute = app.study().cases[id].dispute
  phrase = app.study().transcript_of(id).phrase(app.study().group_of(id))
  ui.row(gap: 1, () => {
    ui.label(ruling_sign(app.docket.rulings.get(id)), style: ruled_style, width: :fixed(1))
    ui.label(dispute.title, style: Style { dim: true }, width: :fixed(10))
    ui.label(marks.in_one_line(phrase), width: :fill)
  })
}

// The key that made the ruling.
table ruling_sign(ruling: Ruling?) -> Str {
  none          => "·"
  some(:first)  => "1"
  some(:second) => "2"
  some(:both)   => "b"
}
