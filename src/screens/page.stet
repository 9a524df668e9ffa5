// A page of text, which covers any other screen.
part of view

fn page_screen(edit app: App) {
  page = app.page else return
  ui.panel(page.title, height: :fill, padding: (1, 0), () => {
    ui.scroll_list("page", page.lines.size, at => ui.text(page.lines[at]))
  })

  if ui.is_pressed(:escape, help: "back") or ui.is_pressed(:char('q')) { app.page = none }
}

fn help_page(text: Str) -> Page {
  Page { title: "Keys", lines: text.lines().map(line => "{line}") }
}

// For a case that has more marks than its panel has room for.
fn marks_page(app: App, id: CaseId) -> Page {
  var lines = List<Text>()
  for track in tracks_of(app, id) {
    lines.push(track.title)
    if track.marks.is_empty() { lines.push("  unmarked") }
    for mark in track.marks { lines.push("  {marks.describe([mark])}") }
  }

  Page { title: "Case {id + 1}: every mark", lines }
}
