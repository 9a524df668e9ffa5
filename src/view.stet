// Chooses the screen. Each screen's file has what it shows, its keys and their help.
part screens/case_panels, screens/editor, screens/list, screens/page, screens/queue

import unicode
import extra/term_ui as ui
import extra/tui { Run, Style }
import ./align { Dispute, Group }
import ./app { App, Page }
import ./checklist { Checklist, Move }
import ./concordance
import ./docket { Ruling }
import ./draft { Draft }
import ./marks
import ./passage { Track }
import ./study { CaseId }

const first_style = Style { color: :cyan }
const second_style = Style { color: :yellow }
const ruled_style = Style { color: :green }

// This runs again after every key, so it changes the state only inside a handler.
pub fn show(edit app: App) {
  ui.intercept_keys(_ => {
    app.notice.clear()
    false
  })

  if app.page is not none {
    page_screen(edit app)
  } else if app.draft is not none {
    editor_screen(edit app)
  } else if app.checklist is not none {
    list_screen(edit app)
  } else {
    queue_screen(edit app)
  }

  if app.saving is :failed(reason) {
    ui.label("Not saved: {reason}", style: Style { color: :red, bold: true })
  }

  ui.label(app.notice, style: Style { bold: true })
  ui.key_help()
}

fn progress(app: App) -> Text {
  "{app.docket.rulings.size} of {app.study().cases.size} ruled"
}

fn progress_label(app: App) { ui.label("{progress(app)} ", style: ruled_style) }

// The key that made the ruling.
table ruling_sign(ruling: Ruling?) -> Str {
  none               => "·"
  some(:first)       => "1"
  some(:second)      => "2"
  some(:both)        => "b"
  some(:adjusted(_)) => "e"
}
