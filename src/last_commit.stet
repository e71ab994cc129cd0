// How far the writer has got, noted outside the log. Without it, a log that has lost its end would
// look like one whose writer was stopped there, and a record whose sync failed would look safe.
//
// It's written after each record is durable, so it may be behind the log but is never ahead. It's
// overwritten in place and only synced when the writer finishes, which spares each commit a sync.
// So a power cut can tear it, and a note that can't be read just vouches for nothing.
import io
import ./frames
import ./log { PageLog, Position }

// The last commit, and the end of the last record that its own writer saw synced.
data Reached { transaction: Size = 0, end: Position = Position {} }

// Sets its frame apart from those of the other small files, whose freed blocks it may be given.
fn label_in(log: PageLog) -> u32 { ~log.id }

pub type Note { file: io.File, label: u32 }

pub fn open(log: PageLog) -> Note {
  Note { file: log.root.open_to_write(log.note), label: label_in(log) }
}

pub fn Note.write(self, transaction: Size, end: Position) {
  // A note that didn't read back would be ignored without a word.
  claim if succeeds { io.File.write_at returned _ }
  claim before io.File.write_at(_, at, frame) {
    at == 0 and parse(@label, frame) == Reached { transaction, end }
  }

  var body = List<u8>()
  body.put_le64(u64(transaction))
  body.put_le64(u64(end.segment))
  body.put_le64(u64(end.offset))
  @file.write_at(0, frames.encode(@label, 0, body))
}

pub fn Note.sync(self) { @file.sync() }

// A commit that the log has to reach, if it's read after this.
pub fn read(log: PageLog) -> Size { load(log).transaction }

// The log is on the disk up to here, and no writer will take any of that back.
pub fn synced_end(log: PageLog) -> Position { load(log).end }

fn load(log: PageLog) -> Reached {
  file = log.root.open(log.note) catch io.Error { reason: :missing, .. } { return Reached {} }

  // `io.read` would give up while a busy writer keeps changing the file.
  contents = file.read_exact(0, file.size()) else return Reached {}
  parse(label_in(log), contents) else Reached {}
}

fn parse(label: u32, frame: [u8]) -> Reached? {
  body = try frames.parse(label, 0, frame)
  transaction = try Size.of(try body.le64(0))
  if body.size == 8 { return Reached { transaction } }  // The first builds noted no more.

  end = Position { segment: try Size.of(try body.le64(8)), offset: try Size.of(try body.le64(16)) }
  Reached { transaction, end }
}

// Makes sure that the log is on the disk as far as `end`, before anything is built on it. A record
// that the note doesn't cover may have had a sync fail. It then still reads back, but no later sync
// saves it. Each writer starts with this, so only the last record can be in that state.
pub fn secure_log(log: PageLog, end: Position) {
  claim if succeeds {
    (last load returned noted and noted.end >= end) or PageLog.save_again(end: end) returned _
  }

  if load(log).end < end { log.save_again(end) }
}
