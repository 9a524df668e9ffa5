// What the screen shows, and what each key does.
import unicode
import extra/term_ui as ui
import extra/tui { Run, Style }
import ./align { Dispute, Group }
import ./app { App, Page }
import ./checklist { Checklist, Move }
import ./concordance
import ./docket { Ruling }
import ./draft { Draft }
import ./marks
import ./passage { Track }
import ./study { CaseId }

const filters: [Dispute?; 5] = [none, :edges, :kind, :edges_and_kind, :one_sided]

const first_style = Style { color: :cyan }
const second_style = Style { color: :yellow }
const ruled_style = Style { color: :green }

// How much of the screen's height goes to the row that has the earlier rulings.
const lower_row_percent = 34

// This runs again after every key, so it changes the state only inside a handler.
pub fn show(edit app: App) {
  ui.intercept_keys(_ => {
    app.notice.clear()
    false
  })

  if app.page is not none {
    page_screen(edit app)
  } else if app.draft is not none {
    editor_screen(edit app)
  } else if app.checklist is not none {
    list_screen(edit app)
  } else {
    queue_screen(edit app)
  }

  if app.saving is :failed(reason) {
    ui.label("Not saved: {reason}", style: Style { color: :red, bold: true })
  }

  ui.label(app.notice, style: Style { bold: true })
  ui.key_help()
}

fn page_screen(edit app: App) {
  page = app.page else return
  ui.panel(page.title, height: :fill, padding: (1, 0), () => {
    ui.scroll_list("page", page.lines.size, at => ui.text(page.lines[at]))
  })

  if ui.is_pressed(:escape, help: "back") or ui.is_pressed(:char('q')) { app.page = none }
}

fn queue_screen(edit app: App) {
  queue_top_row(edit app)
  case_panel(app)
  ui.row(height: :percent(lower_row_percent), () => {
    queue_panel(edit app)
    precedents_panel(app)
  })

  queue_keys(edit app)
  case_keys(edit app)
}

fn editor_screen(edit app: App) {
  editor_top_row(app)
  case_panel(app)
  ui.row(height: :percent(lower_row_percent), () => {
    editor_help_panel()
    precedents_panel(app)
  })

  editor_keys(edit app)
  case_keys(edit app)
}

fn editor_top_row(app: App) {
  draft = app.draft else return
  ui.row(() => {
    ui.label(" Adjusting {draft_subject(draft)}", width: :fill)
    if app.checklist is some(list) {
      ui.label(" for {list.chosen_cases().size.with_noun("case")}   ")
    }

    progress_label(app)
  })
}

// The keys that the queue and the editor share.
fn case_keys(edit app: App) {
  if ui.is_pressed(:char('v'), help: "view") and app.selected() is some(id) {
    app.page = marks_page(app, id)
  }

  if ui.is_pressed(:char('{')) { ui.scroll_by("precedents", -1) }
  if ui.is_pressed(:char('}')) { ui.scroll_by("precedents", 1) }
}

fn progress(app: App) -> Text {
  "{app.docket.rulings.size} of {app.study().cases.size} ruled"
}

fn progress_label(app: App) { ui.label("{progress(app)} ", style: ruled_style) }

const queue_help = """
  Ruling on a case
    1 2   choose that researcher's version
    b     record both versions as valid
    e     adjust the edges or the label, or remove the marks
    s     list the cases that are like it, to rule on them together
    x     open the case again
    u     undo the last change

  Moving around
    ↑ ↓   choose a case (also Page Up, Page Down, Home and End)
    ← →   list only one kind of disagreement
    n     go to the next open case
    v     view every mark of the case in full
    [ ]   read back or on in the transcript
    \{ }   scroll the earlier rulings

  The results
    f     show the agreement figures
    q     write the agreed transcripts and the figures, and quit

  Each ruling is saved as it's made, so you can stop at any time.
  """

const list_help = """
  In the list of like cases
    ↑ ↓    move the highlight (also Page Up, Page Down, Home and End)
    Space  tick or untick the highlighted case
    a      tick every open case on the screen
    A      tick every open case in the whole list
    1 2 b  rule that way on every ticked case
    e      adjust the marks of the first ticked case, and so of them all
    x      open every ticked case again
    u      undo the whole of the last step, and show it in the queue
    v      view every mark of the highlighted case in full
    Enter  go to the highlighted case, and drop the ticks
    Esc q  return to the case that you came from, and drop the ticks

  A ticked case is left as unseen until its row has been on the screen.
  """

fn help_page(text: Str) -> Page {
  Page { title: "Keys", lines: text.lines().map(line => "{line}") }
}

fn queue_keys(edit app: App) {
  if ui.is_pressed(:char('1'), help: app.study().researchers.first) { app.rule(:first) }
  if ui.is_pressed(:char('2'), help: app.study().researchers.second) { app.rule(:second) }
  if ui.is_pressed(:char('b'), help: "both") { app.rule(:both) }
  if ui.is_pressed(:char('e'), help: "edges") { app.start_draft() }
  if ui.is_pressed(:char('u'), help: "undo") { app.undo() }
  if ui.is_pressed(:char('f'), help: "figures") { app.show_figures() }
  if ui.is_pressed(:char('s')) { app.open_list() }
  if ui.is_pressed(:char('x')) { app.reopen() }
  if ui.is_pressed(:char('n')) { app.next_open() }
  if ui.is_pressed(:char('[')) { app.read_back() }
  if ui.is_pressed(:char(']')) { app.read_on() }
  if ui.is_pressed(:char('?'), help: "help") { app.page = help_page("{queue_help}\n\n{list_help}") }
  if ui.is_pressed(:char('q'), help: "quit") { ui.quit() }
}

const editor_help = [
  ("← →", "move the edge by a word"),
  (", .", "move it by a letter"),
  ("↑ ↓", "choose another edge"),
  ("l L", "next or previous label"),
  ("x", "remove this mark"),
  ("1 2", "start from that version"),
]

fn draft_subject(draft: Draft) -> Text {
  if draft.marks.get(draft.current) is some(mark) { marks.describe([mark]) } else { "the edges" }
}

fn editor_help_panel() {
  ui.panel("Keys", width: :percent(45), padding: (1, 0), () => {
    for (keys, action) in editor_help { ui.label("{keys.pad_end(4)} {action}") }
  })
}

fn editor_keys(edit app: App) {
  if ui.is_pressed(:enter, help: "rule this way") {
    if app.checklist is none { app.accept_draft() } else { app.accept_draft_on_chosen() }
  }

  if ui.is_pressed(:escape, help: "cancel") { app.draft = none }
  if ui.is_pressed(:left) { app.move_edge(:back, :word) }
  if ui.is_pressed(:right) { app.move_edge(:forward, :word) }
  if ui.is_pressed(:char(',')) { app.move_edge(:back, :letter) }
  if ui.is_pressed(:char('.')) { app.move_edge(:forward, :letter) }
  if ui.is_pressed(:char('l')) { app.change_label(:forward) }
  if ui.is_pressed(:char('L')) { app.change_label(:back) }
  if ui.is_pressed(:char('1')) { app.restart_draft(:first) }
  if ui.is_pressed(:char('2')) { app.restart_draft(:second) }

  edit draft = app.draft else return
  if ui.is_pressed(:up) { draft.choose_edge(:back) }
  if ui.is_pressed(:down) { draft.choose_edge(:forward) }
  if ui.is_pressed(:char('x')) { draft.remove_mark() }
}

fn queue_top_row(edit app: App) {
  current = filters.find(app.filter) else panic("every filter has a tab")

  // These come before the tabs' own keys, which reach only the tabs that are shown.
  if ui.is_pressed(:left) and current > 0 { app.set_filter(filters[current - 1]) }
  if ui.is_pressed(:right) and current + 1 < filters.size { app.set_filter(filters[current + 1]) }

  ui.with_size(height: :fixed(1), (columns, _) => {
    spare = columns - progress(app).size
    if spare < 0 { return }
    if spare == 0 { return ui.label(progress(app), style: ruled_style) }

    ui.row(() => {
      // The count has a space on either side.
      filter_tabs(edit app, current, spare - 2)
      ui.spacer()
      progress_label(app)
    })
  })
}

// Draws as much of the tabs as fits in these columns, without cutting any.
fn filter_tabs(edit app: App, current: Size, columns: Int) {
  names = filters.map(filter => "{filter?.title else "all"}")
  all_counted = List.filled_by(filters.size, at => "{names[at]} {app.count_for(filters[at])}")
  current_alone: List<Text> = [all_counted[current]]
  current_counted = names[..current] + current_alone + names[current + 1..]

  // Each has the position in `filters` of its first tab.
  layouts: List<(Size, List<Text>)> = [
    (0, all_counted),
    (0, current_counted),
    (current, current_alone),
  ]
  (first, titles) = layouts.first_where(layout => tabs_width(layout.1) <= columns) else return
  var chosen: Size = current - first
  ui.tabs("filter", titles.map(title => title[..]), edit chosen, takes_focus: false)
  if first + chosen != current { app.set_filter(filters[first + chosen]) }
}

// `ui.tabs` puts a space on either side of each title, and one more between them.
fn tabs_width(titles: [Text]) -> Int { unicode.display_width(" {titles.join("   ")} ") }

fn case_panel(app: App) {
  id = app.selected() else return ui.panel(
    "",
    height: :fill,
    padding: (1, 0),
    () => ui.text("There are no cases here."),
  )

  transcript = app.study().transcript_of(id)
  tracks = tracks_of(app, id)
  focus = app.draft?.pointer() else app.focus
  ui.panel(case_title(app, id), height: :fill, padding: (1, 0), () => {
    ui.row(gap: 2, () => {
      ui.label(heading(app, id), style: Style { bold: true }, width: :fill)
      if app.docket.rulings.get(id) is some(ruling) {
        ui.label("Ruled: {app.verdict(ruling)}", style: ruled_style)
      } else {
        ui.label("Open")
      }
    })

    ui.with_size((columns, rows) => {
      ui.canvas((edit frame) => passage.draw(edit frame, transcript, tracks, focus))
      likeness_separator(app, id, columns)

      // This leaves room for the separator, a row of the transcript and the brackets under it.
      rows_each = max((rows - 2 - tracks.size) / tracks.size, 1)
      for track in tracks { track_row(track, rows_each) }
    })
  })
}

fn case_title(app: App, id: CaseId) -> Text {
  transcript = app.study().transcript_of(id)
  "Case {id + 1}: {transcript.name}, line {transcript.line_at(app.study().group_of(id).start)}"
}

// The count goes in the separator, since the title and the heading can fill their rows.
fn likeness_separator(app: App, id: CaseId, columns: Size) {
  others = app.likeness.cases_like(id).size - 1
  if others == 0 { return ui.separator() }

  count = " {others} more like it{if app.draft is none { " · s lists them" } else { "" }}"
  line = "─".repeat(max(columns - unicode.display_width(count), 0))
  ui.styled_text([Run { text: line, style: ui.theme().muted }, Run { text: count }], wraps: false)
}

fn tracks_of(app: App, id: CaseId) -> List<Track> {
  group = app.study().group_of(id)
  researchers = app.study().researchers
  var tracks: List<Track> = [
    Track { title: "1 {researchers.first}", marks: group.first, style: first_style },
    Track { title: "2 {researchers.second}", marks: group.second, style: second_style },
  ]

  if app.draft is some(draft) {
    pointer = draft.pointer()
    tracks.push(Track { title: "e draft", marks: draft.marks, style: ruled_style, pointer })
  } else if app.docket.rulings.get(id) is some(:adjusted(adjusted)) {
    tracks.push(Track { title: "e ruling", marks: adjusted, style: ruled_style })
  }

  tracks
}

fn track_row(track: Track, max_rows: Size) {
  ui.row(height: :at_most(max_rows), gap: 1, () => {
    ui.label(track.title, style: track.style, width: :fixed(10))
    ui.text(marks.describe(track.marks), style: track.style, width: :fill)
  })
}

// For a case that has more marks than its panel has room for.
fn marks_page(app: App, id: CaseId) -> Page {
  var lines = List<Text>()
  for track in tracks_of(app, id) {
    lines.push(track.title)
    if track.marks.is_empty() { lines.push("  unmarked") }
    for mark in track.marks { lines.push("  {marks.describe([mark])}") }
  }

  Page { title: "Case {id + 1}: every mark", lines }
}

fn heading(app: App, id: CaseId) -> Text {
  meaning = app.study().cases[id].dispute.meaning
  if shape(app.study().group_of(id)) is some(words) { "{meaning}: {words}" } else { meaning }
}

fn shape(group: Group) -> Text? {
  match (group.first.size, group.second.size) {
    (0..=1, 0..=1) => none
    (1, many) => "one phrase against {many} parts"
    (many, 1) => "{many} parts against one phrase"
    (some_marks, others) => "{some_marks} marks against {others}"
  }
}

fn precedents_panel(app: App) {
  ui.panel("Earlier rulings (only suggestions)", width: :fill, padding: (1, 0), () => {
    id = app.selected() else return
    if app.precedents.is_empty() {
      return ui.label("None on this phrase.", style: Style { dim: true })
    }

    // Each case's list starts at its top.
    ui.component(
      "{id}",
      () => ui.scroll_list("precedents", app.precedents.size, takes_focus: false, at => {
        precedent = app.precedents[at]
        ui.styled_text([
          Run { text: "{precedent.count}× {precedent.outcome}" },
          Run { text: "  {precedent.place}", style: Style { dim: true } },
        ])
      }),
    )
  })
}

fn queue_panel(edit app: App) {
  ui.panel("Queue", width: :percent(45), () => {
    row = ui.list("queue", app.queue.size, app.row, at => queue_row(app, app.queue[at]))
    if row != app.row { app.select(row) }
  })
}

fn queue_row(app: App, id: CaseId) {
  dispute = app.study().cases[id].dispute
  phrase = app.study().transcript_of(id).phrase(app.study().group_of(id))
  ui.row(gap: 1, () => {
    ui.label(ruling_sign(app.docket.rulings.get(id)), style: ruled_style, width: :fixed(1))
    ui.label(dispute.title, style: Style { dim: true }, width: :fixed(10))
    ui.label(marks.in_one_line(phrase), width: :fill)
  })
}

fn list_screen(edit app: App) {
  list = app.checklist else return
  ui.row(() => {
    ui.label(" {list.ticked.size} of {list.cases.size} ticked", width: :fill)
    progress_label(app)
  })

  title = "Like cases ({list.row + 1} of {list.cases.size})"
  ui.panel(title, height: :fill, padding: (1, 0), () => ui.with_size((columns, rows) => {
    height = if columns < concordance.min_columns { 0 } else { rows }
    ui.canvas(
      (edit frame) => concordance.draw(edit frame, app.study(), list_rows(app, list, height))
    )
    row_keys(edit app, height)
  }))

  versions_panel(app, list.highlighted())

  // The researchers' names could wrap this help, and so take rows from the list.
  if ui.is_pressed(:char('1'), help: "first") { app.rule_chosen(:first) }
  if ui.is_pressed(:char('2'), help: "second") { app.rule_chosen(:second) }
  if ui.is_pressed(:char('b'), help: "both") { app.rule_chosen(:both) }
  if ui.is_pressed(:char('e'), help: "edges") { app.start_draft_on_chosen() }
  if ui.is_pressed(:char('x')) { app.reopen_chosen() }
  if ui.is_pressed(:char('u')) { app.undo() }
  if ui.is_pressed(:char('v')) { app.page = marks_page(app, list.highlighted()) }
  if ui.is_pressed(:char('?'), help: "help") { app.page = help_page(list_help) }
  if ui.is_pressed(:enter) { app.close_list(list.highlighted()) }
  if ui.is_pressed(:escape, help: "back") or ui.is_pressed(:char('q')) {
    app.close_list(list.origin)
  }
}

fn list_rows(app: App, list: Checklist, height: Size) -> List<concordance.Row> {
  (first, end) = list.rows_shown(height)
  list.cases[first..end].map(id => {
    box = if list.ticked.has(id) { "[x]" } else { "[ ]" }
    signs = "{box} {ruling_sign(app.docket.rulings.get(id))}"
    concordance.Row { id, signs, is_highlighted: id == list.highlighted() }
  })
}

const move_keys: [(tui.Key, Move); 6] = [
  (:up, :up),
  (:down, :down),
  (:page_up, :page_up),
  (:page_down, :page_down),
  (:home, :home),
  (:end, :end),
]

// The keys that depend on which rows are on the screen.
fn row_keys(edit app: App, height: Size) {
  edit list = app.checklist else return

  // This comes before any key is handled, since the key may take these rows off the screen.
  ui.intercept_keys(_ => {
    list.note_shown(height)
    false
  })

  if ui.is_pressed(:char(' '), help: "tick") { list.toggle(height) }
  if ui.is_pressed(:char('a'), help: "tick open") { list.tick_open(app.docket, height) }
  for (key, move) in move_keys {
    if ui.is_pressed(key) { list.move(move, height) }
  }

  if ui.is_pressed(:char('A')) { app.tick_all_open(height) }
}

// Its height doesn't depend on the case, so that moving the highlight never changes a screenful.
fn versions_panel(app: App, id: CaseId) {
  tracks = tracks_of(app, id)
  ui.panel(case_title(app, id), height: :percent(25), padding: (1, 0), () => {
    ui.with_size((_, rows) => for track in tracks { track_row(track, max(rows / tracks.size, 1)) })
  })
}

// The key that made the ruling.
table ruling_sign(ruling: Ruling?) -> Str {
  none               => "·"
  some(:first)       => "1"
  some(:second)      => "2"
  some(:both)        => "b"
  some(:adjusted(_)) => "e"
}
