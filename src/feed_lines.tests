// The feed's lines as a consumer reads them. This shares nothing with the code that prints them.
import json { Json }

pub data Event { op: Text, key: Text, before: Text?, after: Text? }
pub data Line { transaction: Int, changes: List<Event>, mark: Text = "" }
Line is Json

pub fn parse_line(text: Str) -> Line { json.decode<Line>(text) }

// Every line has to have a mark.
pub fn marked_lines(printed: Str) -> List<Line> {
  lines = printed.lines().map(text => parse_line(text))
  expect lines.all(line => line.mark.size == 16)
  lines
}

pub type Rows = Map<Text, Text>

// Each event has to start from the row that the consumer has.
pub fn apply_lines(edit rows: Rows, lines: [Line]) {
  for event in lines.flat_map(line => line.changes) {
    expect rows.get(event.key) == event.before
    if event.after is some(value) {
      rows[event.key] = value
    } else {
      _ = rows.swap_remove(event.key)
    }
  }
}

pub fn as_scanned(rows: Rows) -> Text {
  rows.keys().sorted().map(key => "{key} {rows[key]}\n").join("")
}
