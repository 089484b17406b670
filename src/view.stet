// What the screen shows, and what each key does.
import extra/term_ui as ui
import extra/tui { Key, Style }
import ./adjust
import ./app { App, Entry }
import ./calendar { day }
import ./cursor { Page }
import ./details
import ./grid { alarm, muted }
import ./help
import ./passage
import ./problems
import ./quiet_sheet
import ./schedules
import ./sheet
import ./ship
import ./ship_sheet
import ./terms_sheet

const page_rows = 10
const least_detail_rows = 4
const most_detail_rows = 13
const nudge_minutes = 15

pub fn show(edit state: App) {
  // Only Enter in an entry, d, p, u and U can change a pinned time. Those methods say how.
  claim adjust.keeps_pins(old state.plan, state.plan)
    or App.finish_entry called
    or App.remove_port called
    or App.toggle_pin called
    or App.undo called
    or App.redo called
  claim before App.remove_port(_) { last ui.is_pressed(key: :char('d')) returned true }
  claim before App.toggle_pin(_) { last ui.is_pressed(key: :char('p')) returned true }
  claim before App.undo(_) { last ui.is_pressed(key: :char('u')) returned true }
  claim before App.redo(_) { last ui.is_pressed(key: :char('U')) returned true }
  claim before App.finish_entry(_) { last ui.text_input returned true }

  // A notice lasts until the next key.
  ui.intercept_keys(_ => {
    state.notice = none
    false
  })

  title_bar(state)
  if state.files.warning() is some(warning) { ui.text(warning.on_screen(), style: alarm) }
  ui.separator()
  match state.cursor.page {
    :itinerary => itinerary_page(state)
    :ship => ship_page(state)
    :bridge => schedule_page(state, "bridge", [], schedules.bridge(state.plan))
    :passengers => passengers_page(state)
    :terms => terms_page(state)
  }

  if state.entry is not none { return entry_lines(edit state) }

  notice_line(state)
  match state.cursor.page {
    :itinerary => itinerary_keys(edit state)
    :ship => ship_keys(edit state)
    :bridge => {}
    :passengers => entry_keys(edit state, purpose: "quiet nights")
    :terms => terms_keys(edit state)
  }

  if ui.is_pressed(:char('x'), help: "export") { state.request_export() }
  if ui.is_pressed(:char('u')) { state.undo() }
  if ui.is_pressed(:char('U')) { state.redo() }
  if ui.is_pressed(:tab, help: "page") { state.cursor.turn_page(1) }
  if ui.is_pressed(:tab, mods: :shift) { state.cursor.turn_page(-1) }
  if ui.is_pressed(:char('q'), help: "quit") { ui.quit() }
  if ui.is_pressed(:char('?'), help: "keys") { state.is_showing_help = true }
  ui.key_help()
  if state.is_showing_help and help.show() { state.is_showing_help = false }
}

fn title_bar(state: App) {
  plan = state.plan
  ui.row(gap: 2, () => {
    for page in Page.all {
      ui.label(
        page.title,
        style: if page == state.cursor.page {
          Style { bold: true, underline: true }
        } else {
          muted
        },
      )
    }

    ui.label(plan.ship.name, align: :right, width: :fill)
    count = problems.all(plan).size
    if count > 0 {
      ui.label(count.with_noun("problem", "problems"), style: alarm)
    }

    total = passage.total_fuel(plan).map(fuel => "Fuel {ship.fuel_text(fuel)} t")
    ui.label(total else "No fuel total", style: Style { bold: true })
  })
}

fn itinerary_page(state: App) {
  sheet.show(state)
  detail_pane(state)
}

fn terms_page(state: App) {
  terms_sheet.show(state)
  detail_pane(state)
}

fn detail_pane(state: App) {
  ui.separator()
  ui.row(height: :at_most(most_detail_rows), () => {
    // This keeps the usual few lines from resizing the sheet as the cursor moves.
    ui.column(width: :fixed(0), height: :fixed(least_detail_rows), () => {})
    ui.column(width: :fill, () => detail_lines(state))
  })
}

fn detail_lines(state: App) {
  if state.plan.ports.is_empty() {
    if state.cursor.page is :terms { return ui.text("Add the ports on the Itinerary page first.") }
    return ui.text("Press n to add the first port, and Tab for the ship's fuel table.")
  }

  lines = match state.cursor.subject() {
    :port(port) => details.of_port(state.plan, port)
    :leg(leg) => details.of_leg(state.plan, leg)
  }

  for line in lines {
    ui.text(line.text, style: if line.is_problem { alarm } else { Style {} })
  }
}

fn ship_page(state: App) {
  ship_sheet.show(state)
  ui.text(
    "Press n to add a speed. The fastest is the ship's top speed. Consumption follows a straight line between two rows, and below the slowest it stays at that row's. In port is what each stay burns, and may be left empty.",
    style: muted,
  )
}

fn passengers_page(state: App) {
  above = quiet_sheet.lines(state.plan) + [("", Style {})]
  schedule_page(state, "passengers", above, schedules.passenger(state.plan))
}

// What's above the schedule scrolls with it, so that it can be of any length.
fn schedule_page(state: App, name: Str, above: [(Text, Style)], lines: [Text]) {
  ui.scroll_list(name, above.size + lines.size, takes_focus: state.entry is none, item: at => {
    if above.get(at) is some((text, style)) {
      ui.text(text, style)
    } else {
      ui.text(lines[at - above.size])
    }
  })

  if ui.is_pressed(:char('k')) { ui.scroll_by(name, -1) }
  if ui.is_pressed(:char('j')) { ui.scroll_by(name, 1) }
}

fn notice_line(state: App) {
  notice = state.notice else return ui.label("")
  ui.text(notice.text, style: if notice.is_alarm { alarm } else { Style { color: :green } })
}

fn entry_lines(edit state: App) {
  edit entry = state.entry else return
  (title, hint) = entry.target.prompt()
  var is_submitted = false
  ui.row(gap: 1, () => {
    ui.label("{title}:", style: Style { bold: true })
    is_submitted = ui.text_input("entry", edit entry.text)
  })

  if entry.is_refused {
    ui.text("Try again. {hint}", style: alarm)
  } else {
    ui.text(hint, style: muted)
  }

  if is_submitted { state.finish_entry() }
  if ui.is_pressed(:escape) { state.entry = none }
}

fn is_either_pressed(key: Key, letter: Char) -> Bool {
  ui.is_pressed(key) or ui.is_pressed(:char(letter))
}

// The keys that all of the pages with rows of cells have.
fn grid_keys(edit state: App) {
  claim state.plan == old state.plan

  if is_either_pressed(:up, 'k') { state.cursor.move_down(state.plan, -1) }
  if is_either_pressed(:down, 'j') { state.cursor.move_down(state.plan, 1) }
  if ui.is_pressed(:page_up) { state.cursor.move_down(state.plan, -page_rows) }
  if ui.is_pressed(:page_down) { state.cursor.move_down(state.plan, page_rows) }
  if ui.is_pressed(:home) { state.cursor.move_down(state.plan, -Size.largest()) }
  if ui.is_pressed(:end) { state.cursor.move_down(state.plan, Size.largest()) }
  entry_keys(edit state, purpose: "edit")
}

fn entry_keys(edit state: App, purpose: Str) {
  claim state.plan == old state.plan

  if ui.is_pressed(:enter, help: purpose) { state.begin_entry() }
  openers = if state.cursor.cell(state.plan) is some(:offset(_)) {
    "+-0123456789"
  } else {
    "0123456789"
  }

  for first in openers.chars {
    if ui.is_pressed(:char(first)) { state.begin_entry(first) }
  }
}

fn column_keys(edit state: App) {
  claim state.plan == old state.plan

  if is_either_pressed(:left, 'h') { state.cursor.move_right(state.plan, -1) }
  if is_either_pressed(:right, 'l') { state.cursor.move_right(state.plan, 1) }
}

fn itinerary_keys(edit state: App) {
  claim adjust.keeps_pins(old state.plan, state.plan)
    or App.remove_port called
    or App.toggle_pin called

  grid_keys(edit state)
  column_keys(edit state)
  if ui.is_pressed(:char('n'), help: "new") { state.begin_new_port(is_before: false) }
  if ui.is_pressed(:char('N')) { state.begin_new_port(is_before: true) }
  if ui.is_pressed(:char('d')) { state.remove_port() }

  if ui.is_pressed(:char('+')) or ui.is_pressed(:char('=')) { state.shift(:time, nudge_minutes) }

  if ui.is_pressed(:char('-')) { state.shift(:time, -nudge_minutes) }
  if ui.is_pressed(:char('>')) { state.shift(:call, nudge_minutes) }
  if ui.is_pressed(:char('<')) { state.shift(:call, -nudge_minutes) }
  if ui.is_pressed(:char(']')) { state.shift(:onward, day) }
  if ui.is_pressed(:char('[')) { state.shift(:onward, -day) }
  if ui.is_pressed(:char('p'), help: "pin") { state.toggle_pin() }
  if ui.is_pressed(:char('f'), help: "fit") { state.fit_times() }
  if ui.is_pressed(:char('e'), help: "economize") { state.economize() }
}

fn terms_keys(edit state: App) {
  claim adjust.keeps_pins(old state.plan, state.plan)

  grid_keys(edit state)
  column_keys(edit state)
  if ui.is_pressed(:char('f'), help: "fit") { state.fit_times() }
  if ui.is_pressed(:char('e'), help: "economize") { state.economize() }
}

fn ship_keys(edit state: App) {
  claim adjust.keeps_pins(old state.plan, state.plan)

  grid_keys(edit state)
  if ui.is_pressed(:char('n'), help: "new speed") { state.entry = Entry { target: :new_rate } }
  if ui.is_pressed(:char('d'), help: "delete") { state.remove_rate() }
}
