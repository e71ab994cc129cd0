// How far a set of page images has followed the log.
import ./images { Images }
import ./log { Entry, PageLog, Position }

pub type Progress {
  pub readonly next: Position,     // where the next record is
  pub readonly settled: Position,  // just after the last commit or rollback
}

pub fn Progress.new(start: Position) -> Progress { Progress { next: start, settled: start } }

pub fn Progress.is_in_transaction(self) -> Bool { @next != @settled }

pub fn Progress.advance(edit self, entry: Entry) {
  // Replay can only resume between transactions, since a page file has none of an open one.
  claim @settled == if entry.record.outcome is :unfinished { old @settled } else { entry.next }

  @next = entry.next
  if entry.record.outcome is not :unfinished { @settled = entry.next }
}

// Applies the log's next entry. At a commit, `inspect` first sees the pages before and after.
pub fn Progress.follow(
  edit self,
  log: PageLog,
  edit images: Images,
  entry: Entry,
  inspect: fn(Size, Images),
) {
  record = entry.record
  if not images.accepts(record) {
    fail log.damaged(@next, "doesn't follow from those before it")
  }

  images.stage(record.changes)
  if record.outcome is :commit(transaction) { inspect(transaction, images) }
  images.conclude(record.outcome)
  @advance(entry)
}
