// How far the writer has got, noted outside the log. Without it, a log that has lost its end would
// look like one whose writer was stopped there, and a record whose sync failed would look safe.
//
// It's written after each record is durable, so it may be behind the log but is never ahead. It's
// overwritten in place and only synced when the writer finishes, which spares each commit a sync.
// So a power cut can tear it, and a note that can't be read just vouches for nothing.
import io
import ./frames
import ./labels
import ./position { Position }

// The last commit, and the end of the last record that its own writer saw synced.
data Reached { transaction: Size = 0, end: Position = Position {} }

pub data Note { root: read io.Folder, path: Text, id: u32 }

pub type NoteWriter { file: io.File, label: u32 }

pub fn Note.open(self) -> NoteWriter {
  NoteWriter { file: @root.open_to_write(@path), label: labels.last_commit(@id) }
}

pub fn NoteWriter.write(self, transaction: Size, end: Position) {
  // A note that didn't read back would be ignored without a word.
  claim if succeeds { io.File.write_at returned _ }
  claim before io.File.write_at(_, at, frame) {
    at == 0 and parse(@label, frame) == Reached { transaction, end }
  }

  var body = List<u8>()
  body.put_le64(u64(transaction))
  body.put_le64(u64(end.segment))
  body.put_le64(u64(end.offset))
  @file.write_at(0, frames.encode(@label, 0, body))
}

pub fn NoteWriter.sync(self) { @file.sync() }

// A commit that the log has to reach, if it's read after this.
pub fn Note.transaction(self) -> Size { @load().transaction }

// The log is on the disk up to here, and no writer will take any of that back.
pub fn Note.synced_end(self) -> Position { @load().end }

fn Note.load(self) -> Reached {
  file = @root.open(@path) catch io.Error { reason: :missing, .. } { return Reached {} }

  // `io.read` would give up while a busy writer keeps changing the file.
  contents = file.read_exact(0, file.size()) else return Reached {}
  parse(labels.last_commit(@id), contents) else Reached {}
}

fn parse(label: u32, frame: [u8]) -> Reached? {
  body = try frames.parse(label, 0, frame)
  transaction = try Size.of(try body.le64(0))
  if body.size == 8 { return Reached { transaction } }  // The first builds noted no more.

  end = Position { segment: try Size.of(try body.le64(8)), offset: try Size.of(try body.le64(16)) }
  Reached { transaction, end }
}
