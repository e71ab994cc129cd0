// Generated transactions that leave the rows "a" and "b" each in one of three states, which may be
// as they were. With so few tables, two histories often pass through the same one.
import ./feed_lines { Rows }

// Short values share a batch of the feed, and a long one ends it.
pub table Held | value: Text? {
  missing      | none
  short        | "1"
  long         | "0123456789".repeat(15)
}

// The transaction's script, and the table that it should leave.
pub fn set_rows(a: Held, b: Held) -> (Text, Rows) {
  var script = "begin\n", rows = Rows()
  for (key, held) in [("a", a), ("b", b)] {
    if held.value is some(value) {
      script.add("put {key} {value}\n")
      rows[key] = value
    } else {
      script.add("delete {key}\n")
    }
  }

  (script + "commit\n", rows)
}
