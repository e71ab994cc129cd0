// The page log on disk: numbered segment files, each a run of frames that hold one record.
import bytes { Bytes }
import io
import ./frames { Damaged }
import ./images { Record }
import ./last_commit { Note }
import ./position { Position }

// A segment ends with the record that takes it to this size or beyond.
pub type SegmentSize = Size where it > 0

pub data PageLog {
  root: read io.Folder,
  folder: Text,
  note: Note,  // says how far it's been synced
  gate: Text,  // any other file that's always there, for its lock alone
  segment_size: SegmentSize,
  id: u32,
}

// A record, the bytes that it takes up, and where the next one goes.
pub data Entry { record: Record, size: Int, next: Position }

fn name_of(segment: Size) -> Text { segment.zero_pad(10) }

pub fn PageLog.path(self, segment: Size) -> Text { "{@folder}/{name_of(segment)}" }

fn PageLog.label(self, segment: Size) -> u32 { @id ^ u32.wrap(segment) }

// The numbers of the segments that are on the disk, in order. Other files there are passed over.
pub fn PageLog.segments(self) -> List<Size> {
  @root.list_names(@folder).filter_map(name => segment_named(name)).sorted()
}

fn segment_named(name: Str) -> Size? {
  segment = try Size.of(try name.parse_digits(10))
  if name_of(segment) == name { segment } else { none }
}

// This isn't synced, so that one sync can do for many.
pub fn PageLog.remove(self, segment: Size) {
  claim before io.Folder.remove(_, removed, _) { removed == @path(segment) }

  @root.remove(@path(segment), durable: false)
}

fn PageLog.position(self, segment: Size, offset: Size) -> Position {
  if offset >= @segment_size {
    Position { segment: segment + 1 }
  } else {
    Position { segment, offset }
  }
}

// Durably writes a record. `at` has to be the end of the log, and there may be only one writer.
pub fn PageLog.append(self, at: Position, take record: Record) -> Entry {
  claim if succeeds {
    frames.add returned _ and after io.Appender.add(_, _) returned _ { io.Appender.sync returned _ }
  }

  // What's written reads back as this record, and goes where a reader will look for it.
  claim before io.Folder.open_appender(path: opened) { opened == @path(at.segment) }
  claim before frames.add(_, label, offset, body, shift) {
    bytes.spells(body, old record)
      and label == @label(at.segment)
      and offset == at.offset
      and shift == 0
  }

  claim if succeeds { result.record == old record and result.next > at }

  var turn = @take_turn(@path(at.segment))
  end = frames.add(edit turn, @label(at.segment), at.offset, bytes.encode(record))
  turn.sync()
  Entry { record, size: end - at.offset, next: @position(at.segment, end) }
}

// Makes sure that the log is on the disk as far as `end`, before anything is built on it. A record
// that the note doesn't cover may have had a sync fail. It then still reads back, but no later sync
// saves it. Each writer starts with this, so only the last record can be in that state.
pub fn PageLog.secure(self, end: Position) {
  claim if succeeds { is_noted(end) or PageLog.save_again(end: end) returned _ }

  if @note.synced_end() < end { @save_again(end) }
}

// Replaces the segment of the record that ends at `end` with a fresh copy, which is durable
// whatever became of earlier syncs. Appends wait meanwhile, and then go to the copy.
fn PageLog.save_again(self, end: Position) {
  claim before io.Folder.save(_, path, contents, _, is_durable) {
    is_durable
      and io.Folder.open_appender(path: path) returned _
      and last io.File.read_all returned had
      and contents == had
  }

  path = @path(if end.offset > 0 { end.segment } else { end.segment - 1 })
  if not @root.exists(path) { return }  // It's been discarded, so both page files are past it.
  turn = @take_turn(path)
  @root.save(path, turn.file.read_all())
}

// Gives the log's records a segment at a time, and reads each only when it's asked for. They've all
// been synced by then. It's safe to use while the writer is at work.
pub type Reader { log: read PageLog, at: Position, newest: Size, is_at_end: Bool = false }

pub fn PageLog.read(self, from: Position) -> Reader {
  // This is looked up first, since a segment is only sure to be whole once a later one exists.
  Reader { log: self, at: from, newest: @segments().last() else 0 }
}

pub Reader is Iterator {
  fn next(edit self) -> List<Entry>? fails Damaged | io.Error {
    if @is_at_end { return none }
    entries = @log.read_segment(@at)
    end = entries.last()?.next else @at
    @is_at_end = end.segment == @at.segment
    if @is_at_end and @newest > @at.segment {
      fail @log.damaged(end, "is missing or damaged, though later segments exist")
    }

    @at = end
    if entries.is_empty() { none } else { entries }
  }
}

// A log that has lost its end looks just like a torn one, so these two compare it with other files.
pub fn PageLog.check_reaches(self, end: Position, decoded: Position) {
  if end < decoded {
    fail @damaged(end, "has been decoded, but is now missing or damaged")
  }
}

pub fn PageLog.check_has_commit(self, end: Position, found: Size, committed: Size) {
  if found < committed {
    fail @damaged(end, "is missing or damaged, though transaction {committed} was committed")
  }
}

pub fn PageLog.damaged(self, at: Position, problem: Str) -> Damaged {
  Damaged {
    file: @root.name_of(@path(at.segment)),
    problem: "the record at byte {at.offset} {problem}",
  }
}

fn PageLog.read_segment(self, from: Position) -> List<Entry> {
  data = @durable_bytes(from)
  label = @label(from.segment)
  var entries = List<Entry>(), at = from
  while at.segment == from.segment {
    rest = data[at.offset - from.offset..]
    body = frames.parse(label, at.offset, rest) else {
      // Each record is synced before the next is written, so a crash can only tear the last one.
      if frames.has_any(label, at.offset, rest) { fail @damaged(at, "is damaged") }
      break
    }

    record = bytes.try_decode<Record>(body) else fail @damaged(at, "has an unknown format")
    size = frames.header_size + body.size
    at = @position(at.segment, at.offset + size)
    entries.push(Entry { record, size, next: at })
  }

  entries
}

// Returns the rest of a segment, as far as it went when this was called. A writer that was killed
// may have left a record that isn't synced. Nobody may act on it until it is, or a power cut could
// take back a commit that's in the feed.
fn PageLog.durable_bytes(self, from: Position) -> List<u8> {
  claim if succeeds and not result.is_empty() {
    last PageLog.bytes_until(size: size) returned _
      and (is_noted(Position { ..from, offset: size })
        or (io.File.sync returned _ and io.Folder.sync returned _))
  }

  // A writer whose sync fails takes its record back. So for any that it hasn't noted, this waits
  // for its turn to end, and keeps the next one out. A lock lasts only as long as its handle, so
  // it's on the one that's read.
  claim before PageLog.bytes_until(_, source, _, size) {
    is_noted(Position { ..from, offset: size }) or holds_lock(source)
  }

  claim never uses io.File.read_exact except [PageLog.bytes_until, Note.synced_end]

  file = @root.open(@path(from.segment)) catch io.Error { reason: :missing, .. } {
    if from.offset > 0 { fail @damaged(from, "is in a segment that's missing") }
    return []
  }

  size = file.size()
  end = Position { ..from, offset: size }
  is_locked = @wait_for_note_or_lock(file, end)
  if is_locked {
    if @note.synced_end() < end { return @sync_rest(file, from) }
    file.unlock()
  }

  @bytes_until(file, from, min(size, file.size()))  // It may have had a torn end cut off.
}

// Returns whether it took the lock. A busy writer seldom leaves that free, but soon notes its
// record.
fn PageLog.wait_for_note_or_lock(self, file: io.File, end: Position) -> Bool {
  claim if succeeds {
    if result { holds_lock(file) } else { is_noted(end) }
  }

  var wait = 1ms
  loop {
    if @note.synced_end() >= end { return false }
    if @try_to_share(file, wait) { return true }
    wait = if wait < 1s { wait * 2 } else { forever }
  }
}

fn PageLog.sync_rest(self, file: io.File, from: Position) -> List<u8> {
  data = @bytes_until(file, from, file.size())
  if not data.is_empty() {
    file.sync()
    @root.sync(@folder)
  }

  data
}

fn PageLog.bytes_until(self, file: io.File, from: Position, size: Size) -> List<u8> {
  claim before io.File.read_exact(source, at, count) {
    identical(source, file) and at + count == size
  }

  if size < from.offset { fail @damaged(from, "is past the end of its segment") }
  file.read_exact(from.offset, size - from.offset) else fail file.error(:changed)
}

spec fn is_noted(end: Position) -> Bool { last Note.synced_end returned noted and noted >= end }

spec fn holds_lock(file: io.File) -> Bool {
  last io.File.lock(locked) returned _ and identical(locked, file) and io.File.unlock never called
}

// Locks aren't handed out in order, so readers who overlap could keep a turn from ever coming. If
// it has to wait, this shuts the gate on new ones.
fn PageLog.take_turn(self, path: Str) -> io.Appender {
  @root.open_appender(path, wait: 0s) catch io.Error { reason: :busy, .. } {
    gate = @root.open(@gate)
    gate.lock()
    @root.open_appender(path)
  }
}

// Takes a reader's lock on a segment, by way of the gate.
fn PageLog.try_to_share(self, segment: io.File, wait: Duration) -> Bool {
  {
    @root.open(@gate).lock(wait, shared: true)
    segment.lock(wait, shared: true)
    true
  } catch io.Error { reason: :busy, .. } {
    false
  }
}
