// Drives the screen for the other tests, with no terminal and no files.
import extra/term_ui as ui
import extra/tui
import ./agreed
import ./app { App }
import ./docket { Docket, Ruling }
import ./study { CaseId, Study }
import ./view

pub data Desk { app: App, session: ui.Session }

// Every case is open. `size` is the screen's columns and rows.
pub fn Desk.new(take study: Study, size: (Int, Int) = (80, 24)) -> Desk {
  Desk.showing(App.new(Docket.new(study)), size)
}

pub fn Desk.showing(take app: App, size: (Int, Int)) -> Desk {
  Desk { app, session: ui.Session.new(size) }
}

pub fn Desk.frame_after(edit self, keys: Str) -> tui.Frame {
  @session.send_keys(keys, uses_alt: false)
  @session.render((edit provider) => with ui.View = edit provider { view.show(edit @app) })
}

// Returns the text on the screen after these keys are typed.
pub fn Desk.press(edit self, keys: Str) -> Text { @frame_after(keys).text() }

pub fn Desk.screen(edit self) -> Text { @press("") }

// The screen is drawn first, since a click goes to what's been drawn.
pub fn Desk.click(edit self, column: Int, row: Int) {
  _ = @screen()
  @session.send_event(:mouse(tui.MouseEvent { act: :press(:left), column, row, mods: :plain }))
  _ = @screen()
}

// From the oldest to the newest.
pub fn Desk.rulings(self) -> List<(CaseId, Ruling)> {
  @app.docket.rulings.map((id, ruling) => (id, ruling))
}

// The first transcript's agreed version.
pub fn Desk.agreed(self) -> Text { agreed.transcript(@app.docket, 0) }
