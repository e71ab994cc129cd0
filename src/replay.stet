// How far a set of page images has followed the log, and when to save them.
import io
import ./images { Images }
import ./log { Entry, PageLog }
import ./page_file
import ./position { Position }

pub type Progress {
  pub readonly next: Position,     // where the next record is
  pub readonly settled: Position,  // just after the last commit or rollback
  settled_bytes: Int = 0,          // of log, from the page file to `settled`
  open_bytes: Int = 0,             // from there to `next`
}

pub fn Progress.new(start: Position) -> Progress { Progress { next: start, settled: start } }

pub fn Progress.is_in_transaction(self) -> Bool { @next != @settled }

pub fn Progress.advance(edit self, entry: Entry) {
  // Replay can only resume between transactions, since a page file has none of an open one.
  claim @settled == if entry.record.outcome is :unfinished { old @settled } else { entry.next }

  @next = entry.next
  @open_bytes += entry.size
  if entry.record.outcome is not :unfinished {
    @settled = entry.next
    @settled_bytes += replace(edit @open_bytes, 0)
  }
}

// A page file is rewritten once the log since then has grown as large as the pages. That bounds
// the time to replay, and the cost of rewriting stays in proportion to the work.
pub fn Progress.is_checkpoint_due(self, log: PageLog, images: Images) -> Bool {
  @settled_bytes >= max(log.segment_size, images.committed.size * images.page_size)
}

pub fn Progress.checkpoint(edit self, root: io.Folder, pages: Str, id: u32, images: Images) {
  claim before page_file.save(_, path, _, _, position) {
    path == pages and position == old @settled
  }

  page_file.save(root, pages, id, images, @settled)
  @settled_bytes = 0
}

// Applies the log's next entry. At a commit, `inspect` first sees the pages before and after.
pub fn Progress.follow(
  edit self,
  log: PageLog,
  edit images: Images,
  entry: Entry,
  inspect: fn(Size, Images),
) {
  // Each record is taken in whole, and commits are followed one by one.
  claim fails == not (old images).accepts(entry.record)
  claim if succeeds { @next == entry.next }
  claim images.transaction
    == old images.transaction + if succeeds and entry.record.outcome is :commit(_) { 1 } else { 0 }
  claim if entry.record.outcome is not :commit(_) { images.committed == old images.committed }
  claim if succeeds and entry.record.outcome is not :unfinished { images.working.is_empty() }
  claim if succeeds and entry.record.outcome is not :rollback {
    images.is_changed_from(old images, entry.record.changes)
  }

  record = entry.record
  if not images.accepts(record) {
    fail log.damaged(@next, "doesn't follow from those before it")
  }

  images.stage(record.changes)
  if record.outcome is :commit(transaction) { inspect(transaction, images) }
  images.conclude(record.outcome)
  @advance(entry)
}
