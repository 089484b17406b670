// Runs the view with no terminal, for the tests that press keys and read the screen.
import extra/term_ui as ui
import extra/tui { Frame }
import ./app { App }
import ./calendar
import ./samples { example }
import ./view
import ./voyage { Voyage }

pub data Desk { state: App, session: ui.Session }

pub fn desk(plan: Voyage, size: (Int, Int) = (80, 24)) -> Desk {
  Desk { state: App(plan), session: ui.Session.new(size) }
}

pub fn Desk.frame_after(edit self, keys: Str) -> Frame {
  @session.send_keys(keys)
  @session.render((edit provider) => with ui.View = edit provider { view.show(edit @state) })
}

// Returns the screen after these keys, with each run of spaces as one.
pub fn Desk.press(edit self, keys: Str) -> Text {
  @frame_after(keys).text().lines().map(line => line.words().list().join(" ")).join("\n")
}

pub fn screen(plan: Voyage, keys: Str = "") -> Text {
  var worksheet = desk(plan)
  worksheet.press(keys)
}

pub fn selected(plan: Voyage, keys: Str) -> Text {
  var worksheet = desk(plan)
  ui.highlighted_text(worksheet.frame_after(keys)).lines().last() else ""
}

// Shift-Tab turns back from the itinerary to the last page.
pub const to_terms = "\x1b[Z"

// The times of day between the first departure and the last arrival, which are on the example's
// dates.
pub fn Desk.inner_times(self) -> Text {
  var times = List<Text>()
  for slot in 1..9 {
    reading = @state.plan.time(slot).local.minutes
    expect calendar.day_text(reading) == calendar.day_text(example().time(slot).local.minutes)
    times.push(calendar.clock_text(reading))
  }

  times.join(" ")
}

// The screen as one line, so that it doesn't matter where a sentence wraps.
pub fn unwrapped(shown: Str) -> Text { shown.replace("\n", " ") }
