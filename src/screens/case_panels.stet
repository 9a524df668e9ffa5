// How a case and its earlier rulings are shown, on whichever screen.
part of view

// How much of the screen's height goes to the row that has the earlier rulings.
const lower_row_percent = 34

fn case_panel(app: App) {
  id = app.selected() else return ui.panel(
    "",
    height: :fill,
    padding: (1, 0),
    () => ui.text("There are no cases here."),
  )

  transcript = app.study().transcript_of(id)
  tracks = tracks_of(app, id)
  focus = app.draft?.pointer() else app.focus
  ui.panel(case_title(app, id), height: :fill, padding: (1, 0), () => {
    ui.row(gap: 2, () => {
      ui.label(heading(app, id), style: Style { bold: true }, width: :fill)
      if app.docket.rulings.get(id) is some(ruling) {
        ui.label("Ruled: {app.verdict(ruling)}", style: ruled_style)
      } else {
        ui.label("Open")
      }
    })

    ui.with_size((columns, rows) => {
      ui.canvas((edit frame) => passage.draw(edit frame, transcript, tracks, focus))
      likeness_separator(app, id, columns)

      // This leaves room for the separator, a row of the transcript and the brackets under it.
      rows_each = max((rows - 2 - tracks.size) / tracks.size, 1)
      for track in tracks { track_row(track, rows_each) }
    })
  })
}

fn case_title(app: App, id: CaseId) -> Text {
  transcript = app.study().transcript_of(id)
  "Case {id + 1}: {transcript.name}, line {transcript.line_at(app.study().group_of(id).start)}"
}

fn heading(app: App, id: CaseId) -> Text {
  meaning = app.study().cases[id].dispute.meaning
  if shape(app.study().group_of(id)) is some(words) { "{meaning}: {words}" } else { meaning }
}

fn shape(group: Group) -> Text? {
  match (group.first.size, group.second.size) {
    (0..=1, 0..=1) => none
    (1, many) => "one phrase against {many} parts"
    (many, 1) => "{many} parts against one phrase"
    (some_marks, others) => "{some_marks} marks against {others}"
  }
}

// The count goes in the separator, since the title and the heading can fill their rows.
fn likeness_separator(app: App, id: CaseId, columns: Size) {
  others = app.likeness.cases_like(id).size - 1
  if others == 0 { return ui.separator() }

  count = " {others} more like it{if app.draft is none { " · s lists them" } else { "" }}"
  line = "─".repeat(max(columns - unicode.display_width(count), 0))
  ui.styled_text([Run { text: line, style: ui.theme().muted }, Run { text: count }], wraps: false)
}

fn tracks_of(app: App, id: CaseId) -> List<Track> {
  group = app.study().group_of(id)
  researchers = app.study().researchers
  var tracks: List<Track> = [
    Track { title: "1 {researchers.first}", marks: group.first, style: first_style },
    Track { title: "2 {researchers.second}", marks: group.second, style: second_style },
  ]

  if app.draft is some(draft) {
    pointer = draft.pointer()
    tracks.push(Track { title: "e draft", marks: draft.marks, style: ruled_style, pointer })
  } else if app.docket.rulings.get(id) is some(:adjusted(adjusted)) {
    tracks.push(Track { title: "e ruling", marks: adjusted, style: ruled_style })
  }

  tracks
}

fn track_row(track: Track, max_rows: Size) {
  ui.row(height: :at_most(max_rows), gap: 1, () => {
    ui.label(track.title, style: track.style, width: :fixed(10))
    ui.text(marks.describe(track.marks), style: track.style, width: :fill)
  })
}

fn precedents_panel(app: App) {
  ui.panel("Earlier rulings (only suggestions)", width: :fill, padding: (1, 0), () => {
    id = app.selected() else return
    if app.precedents.is_empty() {
      return ui.label("None on this phrase.", style: Style { dim: true })
    }

    // Each case's list starts at its top.
    ui.component(
      "{id}",
      () => ui.scroll_list("precedents", app.precedents.size, takes_focus: false, at => {
        precedent = app.precedents[at]
        ui.styled_text([
          Run { text: "{precedent.count}× {precedent.outcome}" },
          Run { text: "  {precedent.place}", style: Style { dim: true } },
        ])
      }),
    )
  })
}

// The keys that the queue and the editor share.
fn case_keys(edit app: App) {
  if ui.is_pressed(:char('v'), help: "view") and app.selected() is some(id) {
    app.page = marks_page(app, id)
  }

  if ui.is_pressed(:char('{')) { ui.scroll_by("precedents", -1) }
  if ui.is_pressed(:char('}')) { ui.scroll_by("precedents", 1) }
}
