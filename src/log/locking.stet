// How the log's writer and its readers keep out of each other's way.
//
// A reader mustn't act on a record until it's durable. A writer whose sync fails takes its record
// back, and one that's killed may leave a record that a power cut would take back. So:
//
// 1. Whoever changes a segment holds its lock exclusively, until that change has been synced or
//    taken back. After adding a record, the writer notes the log's new end (last_commit.stet).
// 2. A reader takes no lock on log that the note covers, since that's never taken back.
// 3. If a segment goes beyond the note, the reader waits until the note catches up or it gets a
//    shared lock. With the lock, no write is under way, so what's still not noted was left by a
//    writer that has stopped, or is just about to note it. The reader syncs that itself.
// 4. Locks aren't handed out in order, so readers who overlap could keep a writer out for ever. So
//    a writer that has to wait locks the gate meanwhile, and readers pass through the gate on their
//    way to a segment's lock. A reader never holds both, so the two can't wait for each other.
//
// The gate only decides who goes next, and it's the segment's lock that keeps anyone out. So any
// file that's always there will do, and a store uses its settings. It's safe that `note_roster`
// replaces that file: a rename never leaves the name missing, and the gate is opened afresh for
// each use. At worst, a writer who's waiting just then holds the old file, and new readers can get
// ahead of it for that one wait.
//
// Two folders have locks too. The one on store/ allows a single writer at a time (store.stet), and
// the one on log/ keeps segments from being discarded under a reader (retention.stet).
part of log

// The lock lasts until the result is dropped.
fn PageLog.lock_to_write(self, path: Str) -> io.Appender {
  @root.open_appender(path, wait: 0s) catch io.Error { reason: :busy, .. } {
    gate = @root.open(@gate)
    gate.lock()
    @root.open_appender(path)
  }
}

fn PageLog.try_lock_to_read(self, segment: io.File, wait: Duration) -> Bool {
  {
    @root.open(@gate).lock(wait, shared: true)  // It's released again at the end of this line.
    segment.lock(wait, shared: true)
    true
  } catch io.Error { reason: :busy, .. } {
    false
  }
}

// Why a reader may go ahead.
type Access = noted | locked

// A busy writer seldom leaves the lock free, but soon notes its record, so this looks out for both.
fn PageLog.wait_to_read(self, segment: io.File, end: Position) -> Access {
  claim if succeeds {
    if result is :locked { holds_lock(segment) } else { is_noted(end) }
  }

  var wait = 1ms
  while @note.synced_end() < end {
    if @try_lock_to_read(segment, wait) {
      if @note.synced_end() < end { return :locked }
      segment.unlock()
      break
    }

    wait = if wait < 1s { wait * 2 } else { forever }
  }

  :noted
}

// Returns the rest of a segment, at least as far as it went when this was called.
fn PageLog.durable_bytes(self, from: Position) -> List<u8> {
  claim if succeeds and not result.is_empty() {
    last PageLog.bytes_until(size: size) returned _
      and (is_noted(Position { ..from, offset: size })
        or (io.File.sync returned _ and io.Folder.sync returned _))
  }

  // A lock lasts only as long as its handle, so it's on the one that's read.
  claim before PageLog.bytes_until(_, source, _, size) {
    is_noted(Position { ..from, offset: size }) or holds_lock(source)
  }

  claim never uses io.File.read_exact except [PageLog.bytes_until, Note.synced_end]

  file = @root.open(@path(from.segment)) catch io.Error { reason: :missing, .. } {
    if from.offset > 0 { fail @damaged(from, "is in a segment that's missing") }
    return []
  }

  size = file.size()
  match @wait_to_read(file, Position { ..from, offset: size }) {
    :noted => @bytes_until(file, from, min(size, file.size()))  // A torn end may have been cut off.
    :locked => {
      data = @bytes_until(file, from, file.size())
      if not data.is_empty() {
        file.sync()
        @root.sync(@folder)
      }

      data
    }
  }
}

fn PageLog.bytes_until(self, file: io.File, from: Position, size: Size) -> List<u8> {
  claim before io.File.read_exact(source, at, count) {
    identical(source, file) and at + count == size
  }

  if size < from.offset { fail @damaged(from, "is past the end of its segment") }
  file.read_exact(from.offset, size - from.offset) else fail file.error(:changed)
}

spec fn is_noted(end: Position) -> Bool { last Note.synced_end returned noted and noted >= end }

spec fn holds_lock(file: io.File) -> Bool {
  last io.File.lock(locked) returned _ and identical(locked, file) and io.File.unlock never called
}
