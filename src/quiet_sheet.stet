// Lists the quiet nights, and the legs that can't keep off them, above the passenger schedule.
import extra/tui { Style }
import ./details
import ./grid { caution }
import ./voyage { Voyage }

const title = "Quiet nights: "

// This many fit at 80 columns, so a longer list takes more lines.
const dates_per_line = 5

// The list is the page's only cell, so it's always selected.
const selected = Style { reverse: true }

pub fn lines(plan: Voyage) -> List<(Text, Style)> {
  rows =
    plan.quiet_nights.chunks(dates_per_line).map(dates => dates.map(date => "{date}").join(", "))
  list = if rows.is_empty() { "none" } else { rows.join(",\n" + " ".repeat(title.size)) }
  var shown = "{title}{list}".lines().map(line => (Text(line), selected))
  for leg in 0..plan.legs.size {
    for text in details.quiet_warnings(plan, leg) { shown.push((text, caution)) }
  }

  shown
}
