// The page log on disk: numbered segment files, each a run of frames that hold one record.
part log/locking

import bytes { Bytes }
import io
import ./frames { Damaged }
import ./images { Record }
import ./labels
import ./last_commit { Note }
import ./position { Position }

// A segment ends with the record that takes it to this size or beyond.
pub type SegmentSize = Size where it > 0

pub data PageLog {
  root: read io.Folder,
  folder: Text,
  note: Note,  // says how far it's been synced
  gate: Text,  // a file that's used for its lock alone, as log/locking.stet explains
  segment_size: SegmentSize,
  id: u32,
}

// A record, the bytes that it takes up, and where the next one goes.
pub data Entry { record: Record, size: Int, next: Position }

fn name_of(segment: Size) -> Text { segment.zero_pad(10) }

pub fn PageLog.path(self, segment: Size) -> Text { "{@folder}/{name_of(segment)}" }

fn PageLog.label(self, segment: Size) -> u32 { labels.log_segment(@id, segment) }

// The numbers of the segments that are on the disk, in order. Other files there are passed over.
pub fn PageLog.segments(self) -> List<Size> {
  @root.list_names(@folder).filter_map(name => segment_named(name)).sorted()
}

fn segment_named(name: Str) -> Size? {
  segment = try Size.of(try name.parse_digits(10))
  if name_of(segment) == name { segment } else { none }
}

// This isn't synced, so that one sync can do for many.
pub fn PageLog.remove(self, segment: Size) {
  claim before io.Folder.remove(_, removed, _) { removed == @path(segment) }

  @root.remove(@path(segment), durable: false)
}

fn PageLog.position(self, segment: Size, offset: Size) -> Position {
  if offset >= @segment_size {
    Position { segment: segment + 1 }
  } else {
    Position { segment, offset }
  }
}

// Durably writes a record. `at` has to be the end of the log, and there may be only one writer.
pub fn PageLog.append(self, at: Position, take record: Record) -> Entry {
  claim if succeeds {
    frames.add returned _ and after io.Appender.add(_, _) returned _ { io.Appender.sync returned _ }
  }

  // What's written reads back as this record, and goes where a reader will look for it.
  claim before io.Folder.open_appender(path: opened) { opened == @path(at.segment) }
  claim before frames.add(_, label, offset, body, shift) {
    bytes.spells(body, old record)
      and label == @label(at.segment)
      and offset == at.offset
      and shift == 0
  }

  claim if succeeds { result.record == old record and result.next > at }

  var turn = @lock_to_write(@path(at.segment))
  end = frames.add(edit turn, @label(at.segment), at.offset, bytes.encode(record))
  turn.sync()
  Entry { record, size: end - at.offset, next: @position(at.segment, end) }
}

// Makes sure that the log is on the disk as far as `end`, before anything is built on it. A record
// that the note doesn't cover may have had a sync fail. It then still reads back, but no later sync
// saves it. Each writer starts with this, so only the last record can be in that state.
pub fn PageLog.secure(self, end: Position) {
  claim if succeeds { is_noted(end) or PageLog.save_again(end: end) returned _ }

  if @note.synced_end() < end { @save_again(end) }
}

// Replaces the segment of the record that ends at `end` with a fresh copy, which is durable
// whatever became of earlier syncs. Appends wait meanwhile, and then go to the copy.
fn PageLog.save_again(self, end: Position) {
  claim before io.Folder.save(_, path, contents, _, is_durable) {
    is_durable
      and io.Folder.open_appender(path: path) returned _
      and last io.File.read_all returned had
      and contents == had
  }

  path = @path(if end.offset > 0 { end.segment } else { end.segment - 1 })
  if not @root.exists(path) { return }  // It's been discarded, so both page files are past it.
  turn = @lock_to_write(path)
  @root.save(path, turn.file.read_all())
}

// Gives the log's records a segment at a time, and reads each only when it's asked for. They've all
// been synced by then. It's safe to use while the writer is at work.
pub type Reader { log: read PageLog, at: Position, newest: Size, is_at_end: Bool = false }

pub fn PageLog.read(self, from: Position) -> Reader {
  // This is looked up first, since a segment is only sure to be whole once a later one exists.
  Reader { log: self, at: from, newest: @segments().last() else 0 }
}

pub Reader is Iterator {
  fn next(edit self) -> List<Entry>? fails Damaged | io.Error {
    if @is_at_end { return none }
    entries = @log.read_segment(@at)
    end = entries.last()?.next else @at
    @is_at_end = end.segment == @at.segment
    if @is_at_end and @newest > @at.segment {
      fail @log.damaged(end, "is missing or damaged, though later segments exist")
    }

    @at = end
    if entries.is_empty() { none } else { entries }
  }
}

// A log that has lost its end looks just like a torn one, so these two compare it with other files.
pub fn PageLog.check_reaches(self, end: Position, decoded: Position) {
  if end < decoded {
    fail @damaged(end, "has been decoded, but is now missing or damaged")
  }
}

pub fn PageLog.check_has_commit(self, end: Position, found: Size, committed: Size) {
  if found < committed {
    fail @damaged(end, "is missing or damaged, though transaction {committed} was committed")
  }
}

pub fn PageLog.damaged(self, at: Position, problem: Str) -> Damaged {
  Damaged {
    file: @root.name_of(@path(at.segment)),
    problem: "the record at byte {at.offset} {problem}",
  }
}

fn PageLog.read_segment(self, from: Position) -> List<Entry> {
  data = @durable_bytes(from)
  label = @label(from.segment)
  var entries = List<Entry>(), at = from
  while at.segment == from.segment {
    rest = data[at.offset - from.offset..]
    body = frames.parse(label, at.offset, rest) else {
      // Each record is synced before the next is written, so a crash can only tear the last one.
      if frames.has_any(label, at.offset, rest) { fail @damaged(at, "is damaged") }
      break
    }

    record = bytes.try_decode<Record>(body) else fail @damaged(at, "has an unknown format")
    size = frames.header_size + body.size
    at = @position(at.segment, at.offset + size)
    entries.push(Entry { record, size, next: at })
  }

  entries
}
