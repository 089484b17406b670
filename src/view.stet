// What the screen shows, and what each key does.
import extra/term_ui as ui
import extra/tui { Key, Style }
import ./app { App }
import ./grid { alarm }
import ./passage
import ./problems
import ./sheet
import ./voyage { Voyage }

const page_rows = 10

pub fn show(edit state: App) {
  title_bar(state.plan)
  ui.separator()
  sheet.show(state)
  cursor_keys(edit state)
  if ui.is_pressed(:char('q'), help: "quit") { ui.quit() }
  ui.key_help()
}

fn title_bar(plan: Voyage) {
  ui.row(gap: 2, () => {
    ui.label(plan.ship.name, width: :fill)
    count = problems.all(plan).size
    if count > 0 {
      ui.label(count.with_noun("problem", "problems"), style: alarm)
    }

    total = passage.total_fuel(plan).map(fuel => "Fuel {sheet.fuel_text(fuel)} t")
    ui.label(total else "No fuel total", style: Style { bold: true })
  })
}

fn is_either_pressed(key: Key, letter: Char) -> Bool {
  ui.is_pressed(key) or ui.is_pressed(:char(letter))
}

fn cursor_keys(edit state: App) {
  if is_either_pressed(:up, 'k') { state.move_down(-1) }
  if is_either_pressed(:down, 'j') { state.move_down(1) }
  if is_either_pressed(:left, 'h') { state.move_right(-1) }
  if is_either_pressed(:right, 'l') { state.move_right(1) }
  if ui.is_pressed(:page_up) { state.move_down(-page_rows) }
  if ui.is_pressed(:page_down) { state.move_down(page_rows) }
  if ui.is_pressed(:home) { state.move_down(-state.row_count()) }
  if ui.is_pressed(:end) { state.move_down(state.row_count()) }
}
