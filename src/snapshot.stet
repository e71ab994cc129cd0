// The table as of a transaction. No copy is kept for this. The decoder's page file and the log lead
// to the decoded table, and the feed's changes are undone from there.
import ./change { Mismatch, Table }
import ./feed { Published }
import ./frames { Damaged }
import ./heap { Heap }
import ./images { Images }
import ./layout { OpenStore }
import ./mark { Mark }
import ./page_file
import ./position { Position }
import ./replay { Progress }
import ./retention

pub data Snapshot { through: Size, mark: Mark, rows: Table }

// With no number, it's as of the last transaction that's been decoded.
pub fn table_as_of(store: OpenStore, number: Size?) -> Snapshot {
  (decoded, published) = decoded_table(store)
  through = number else published.bookmark.end.transaction
  var rows = decoded
  _ = published.read_back(
    through,
    transaction => change.undo(edit rows, transaction.changes),
  ) catch Mismatch(_) {
    fail misfit(store)
  }

  Snapshot { through, mark: Mark { digest: change.digest(rows) }, rows }
}

// Returns that table, and the feed that ends there. It doesn't wait for the decoder.
pub fn decoded_table(store: OpenStore) -> (Table, Published) {
  _hold = retention.hold_log(store)
  (saved, start) = page_file.load(store.root, store.decoder_pages(), store.id, store.page_size)
  published = store.feed().open()  // Opened second, so that it's never behind the page file.

  var images = saved
  replay_between(store, edit images, start, published.bookmark.position)
  if images.transaction != published.bookmark.end.transaction { fail misfit(store) }
  rows = Heap(images).table()
  if change.digest(rows) != published.digest() { fail misfit(store) }
  (rows, published)
}

// The log may go on far beyond `end`, and that part isn't read.
fn replay_between(store: OpenStore, edit images: Images, start: Position, end: Position) {
  if start >= end { return }
  var progress = Progress(start)
  for entries in store.log.read(start) {
    for entry in entries {
      progress.follow(store.log, edit images, entry, (_, _) => {})
      if progress.settled >= end { return }
    }
  }

  store.log.check_reaches(progress.settled, end)
}

fn misfit(store: OpenStore) -> Damaged {
  store.feed().damaged_bookmark("it doesn't fit the decoder's page file, the log and the feed")
}
