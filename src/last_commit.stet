// The number of the last commit, noted outside the log. Without it, a log that has lost its end
// would look like one whose writer was stopped there.
//
// It's written after the commit is durable, so it may be behind the log but is never ahead. It's
// overwritten in place and only synced when the writer finishes, which spares each commit a sync.
// So a power cut can tear it, and a note that can't be read just vouches for nothing.
import io
import ./frames
import ./layout { Layout }

const frame_size = frames.header_size + 8

// Sets its frame apart from those of the other small files, whose freed blocks it may be given.
fn label_in(layout: Layout) -> u32 { ~layout.id }

pub type Note { file: io.File, label: u32 }

pub fn open(layout: Layout) -> Note {
  Note { file: io.open_to_write(layout.last_commit()), label: label_in(layout) }
}

pub fn Note.write(self, transaction: Size) {
  // A note that didn't read back would be ignored without a word.
  claim if succeeds { io.File.write_at returned _ }
  claim before io.File.write_at(_, at, frame) {
    at == 0 and frame.size == frame_size and parse(@label, frame) == transaction
  }

  @file.write_at(0, frames.encode(@label, 0, u64(transaction).le_bytes()))
}

pub fn Note.sync(self) { @file.sync() }

// A commit that the log has to reach, if it's read after this.
pub fn read(layout: Layout) -> Size {
  file = io.open(layout.last_commit()) catch io.Error { reason: :missing, .. } { return 0 }
  frame = file.read_exact(0, frame_size) else return 0
  parse(label_in(layout), frame) else 0
}

fn parse(label: u32, frame: [u8]) -> Size? {
  Size.of(try (try frames.parse(label, 0, frame)).le64(0))
}
