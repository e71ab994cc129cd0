// A consumer of the feed, which keeps a plain copy of the table in a text file. The first line is
// its bookmark, so one atomic save moves both the rows and the place to resume from.
//
//     through 7
//     KEY VALUE
import file_details
import io
import ./change { Table }
import ./feed { Published }
import ./layout { OpenStore }
import ./mark { Mark }
import ./roster { Name }
import ./snapshot

data PlainCopy { through: Size = 0, rows: Table = Map() }

pub data NotACopy {}
pub data InsideStore {}

// It was edited or cut, or is from another store, or from before this one was restored.
pub data WrongRows {}

fn parse(contents: [u8]) -> PlainCopy? {
  (header, rest) = (try contents.utf8()).cut('\n')
  through = try Size.of(try (try header.strip_prefix("through ")).parse_digits(10))
  var plain = PlainCopy { through }
  lines = try rest
  if lines.is_empty() { return plain }

  // A value may end in a carriage return, which `lines()` would drop.
  for line in (try lines.strip_suffix("\n")).split('\n') {
    (key, value) = line.cut(' ')
    if plain.rows.has(key) { return none }
    plain.rows[key] = try value
  }

  plain
}

fn PlainCopy.text(self) -> Text {
  var text = "through {@through}\n"
  for key in @rows.keys().sorted() { text.add("{key} {@rows[key]}\n") }
  text
}

// The file that a save to `given` would write. It needn't exist, even at the end of some links.
fn destination(store: OpenStore, given: Path) -> Path {
  if store.is_reserved(given) { fail InsideStore {} }
  path = file_details.resolve_link(given)
  if store.is_reserved(path) { fail InsideStore {} }
  path
}

// The copy's path may go through the store's, and so lead into another store once that's switched.
fn read_copy(store: OpenStore, path: Path) -> List<u8>? {
  contents: List<u8>? = io.read(path) catch io.Error { reason: :missing, .. } { none }
  store.check_in_place()
  contents
}

// A save has settled on its folder by the time that it asks for the contents.
fn save_copy(store: OpenStore, path: Path, contents: Str) {
  io.save_with(path, add => {
    store.check_in_place()
    add(contents)
  })
}

// Returns the copy, and the feed to bring it up to date from.
fn load(store: OpenStore, path: Path) -> (PlainCopy, Published) {
  contents = read_copy(store, path) else return begin(store)
  plain = parse(contents) else fail NotACopy {}
  (plain, store.feed().open())
}

// If the feed no longer starts from the empty table, a new copy starts from the decoded one.
fn begin(store: OpenStore) -> (PlainCopy, Published) {
  whole = store.feed().open()
  if whole.may_have_line(1) { return (PlainCopy {}, whole) }

  (rows, published) = snapshot.decoded_table(store)
  (PlainCopy { through: published.last_line(published.bookmark.end.transaction), rows }, published)
}

// Applies what the copy hasn't seen, and returns the last transaction in it. Once the copy is
// saved, that transaction is acknowledged for `consumer`.
pub fn update(store: OpenStore, given: Path, consumer: Name?) -> Size {
  // Nothing is acknowledged until the copy is safely saved.
  claim before roster.acknowledge(_, _, _, _) {
    last io.save_with(saved, is_durable, _) returned _
      and destination(_, given) returned saved
      and is_durable
  }

  path = destination(store, given)
  _lock = store.root.lock()  // Or a slow run could save over a newer copy.
  (found, published) = load(store, path)
  var plain = found
  for transaction in published.lines_after(plain.through) {
    change.apply(edit plain.rows, transaction.changes)
    plain.through = transaction.number
  }

  digest = change.digest(plain.rows)
  if digest != published.digest() { fail WrongRows {} }
  save_copy(store, path, plain.text())
  if consumer is some(name) {
    roster.acknowledge(store, name, plain.through, Mark { digest })
  }

  plain.through
}

test "a copy reads back, and other files don't" {
  plain = PlainCopy { through: 3, rows: Map.of_pairs([("b", " x y\r"), ("a", "")]) }
  expect plain.text() == "through 3\na \nb  x y\r\n" and parse(plain.text()) == plain
  expect parse("through 0\n") == PlainCopy {}
  expect parse(each("", "notes\n", "through 1\na\n", "through 1\na 1", "through 1\na 1\na 2\n"))
    is none
}
