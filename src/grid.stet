// Draws rows of cells, with a cursor on one of them.
import unicode
import extra/term_ui as ui
import extra/tui { Frame, Style }

pub const muted = Style { dim: true }
pub const alarm = Style { color: :red, bold: true }
pub const caution = Style { color: :yellow }

pub data Box { text: Text, width: Int, style: Style = Style {}, is_selected: Bool = false }

// What goes in a box, whatever its width.
pub data Label { text: Text, style: Style }

pub fn label(text: Str, style: Style = Style {}) -> Label { Label { text, style } }

// Puts each label in a box of its column's width. `selected` is the cursor's column, if it's here.
pub fn in_columns(take labels: List<Label>, widths: [Int], selected: Size? = none) -> List<Box> {
  require labels.size == widths.size

  var boxes = List<Box>()
  for column, content in take labels {
    Label { text, style } = take content
    boxes.push(Box { text, style, width: widths[column], is_selected: column == selected })
  }

  boxes
}

// The headings stay at the top, and the rows scroll to keep the selected one in the middle. Both
// functions are given the width of the screen.
pub fn show(
  count: Size,
  selected: Size,
  headings: fn(Size) -> List<List<Box>>,
  row: fn(Size, Size) -> List<Box>,
) {
  ui.canvas((edit frame) => {
    fixed = headings(frame.columns)
    for line, boxes in fixed { draw_row(edit frame, line, boxes) }

    room = frame.rows - fixed.size
    first = max(min(selected - room / 2, count - room), 0)
    for at in first..min(first + room, count) {
      draw_row(edit frame, fixed.size + at - first, row(at, frame.columns))
    }
  })
}

fn draw_row(edit frame: Frame, line: Int, boxes: [Box]) {
  var column = 0
  for box in boxes {
    text = unicode.pad_end(unicode.truncate(box.text, box.width), box.width)
    frame.put(column, line, text, Style { ..box.style, reverse: box.is_selected })
    column += box.width + 1
  }
}
