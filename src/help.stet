// The list of keys.
import extra/term_ui as ui
import extra/tui { Key, Style }

const keys: List<(Text, Text)> = [
  ("arrows, hjkl", "move, as do Home, End, Page Up and Page Down"),
  ("Enter, 0-9", "edit the cell, or type over it. Esc gives up"),
  ("n  N", "add a port after or before this one, or add a speed"),
  ("d", "delete the port or the speed"),
  ("+  -", "move the time by 15 minutes"),
  (">  <", "move both of the port's times by 15 minutes"),
  ("]  [", "move the time by a day, and later ones up to a pin"),
  ("p", "pin the time (*), so that only typing changes it"),
  ("f", "fit unpinned times to the top speed and ports' terms"),
  ("e", "economize: find the times that burn least fuel"),
  ("x", "export the bridge and passenger schedules"),
  ("u  U", "undo and redo"),
  ("Tab", "turn the page. Shift-Tab turns back"),
  ("q", "quit. The voyage is saved as you go"),
  ("Ship page", "the fuel table, and the rate burned in port"),
  ("Terms page", "each port's least stay and departure windows"),
  ("Passengers", "Enter lists quiet nights, to keep clock changes off"),
]

// Returns true when it's dismissed.
pub fn show() -> Bool {
  var is_dismissed = false
  ui.dialog("help", "Keys (Esc closes)", width: :fixed(72), () => {
    for (key, action) in keys {
      ui.row(() => {
        ui.label(key, style: Style { bold: true }, width: :fixed(14))
        ui.label(action)
      })
    }

    for key in [Key.escape, :enter, :char('?'), :char('q')] {
      if ui.is_pressed(key) { is_dismissed = true }
    }
  })

  is_dismissed
}
