// Every file of a store is a run of frames, so that torn or damaged bytes are noticed.
//
//     CRC-32C of the rest | the frame's own offset | size of the body | body
//
// The checksum starts from a label (labels.stet), which is made from the store's random id. With
// the offset, that keeps a frame from passing anywhere but where it was written: not in a stale
// block, nor in another store, nor inside a value that was made to look like one.
//
// Frames keep their offsets when the front of their file is discarded. `shift` is how many bytes
// earlier in the file they are then.
import bytes { Anywhere, Bytes }
import crc
import io

pub const header_size = 20

pub data Damaged { file: Text, problem: Text }

pub fn encode(label: u32, offset: Size, body: [u8]) -> List<u8> {
  var frame = List.filled(4, u8(0))
  frame.put_le64(u64(offset))
  frame.put_le64(u64(body.size))
  frame.extend(body)
  frame.store_le32(0, crc.crc32c(label, frame[4..]))
  frame
}

// The size of the frame whose header begins `data`, if it belongs at `offset` and fits in `limit`.
fn frame_size(data: [u8], offset: Size, limit: Int) -> Int? {
  if try data.le64(4) != u64(offset) { return none }
  body_size = try Size.of(try data.le64(12))
  if body_size > limit - header_size { none } else { header_size + body_size }
}

// Returns the body of the frame that begins `data`, which was read from `offset`.
pub fn parse(label: u32, offset: Size, data: [u8]) -> [u8]? {
  size = try frame_size(data, offset, data.size)
  if data.load_le32(0) != crc.crc32c(label, data[4..size]) { return none }
  data[header_size..size]
}

// A frame gives back its body, whatever follows it.
pub proof fn reads_back(label: u32, offset: Size, body: [u8], data: [u8]) {
  claim if data.starts_with(encode(label, offset, body)) { parse(label, offset, data) == body }
}

// Whether a whole frame begins anywhere in `data`, which was read from `offset`.
pub fn has_any(label: u32, offset: Size, data: [u8]) -> Bool {
  for at in 0..data.size {
    if parse(label, offset + at, data[at..]) is not none { return true }
  }

  false
}

// Reads the body of a frame, if there's a whole one that ends by `file_size`.
pub fn find_at(
  file: io.File,
  file_size: Size,
  label: u32,
  offset: Size,
  shift: Int = 0,
) -> List<u8>? {
  at = offset - shift
  size = try frame_size(try file.read_exact(at, header_size), offset, file_size - at)
  frame = try file.read_exact(at, size)
  (try parse(label, offset, frame)).list()
}

// The same, for a frame that's known to have been saved.
pub fn read_at(
  file: io.File,
  file_size: Size,
  label: u32,
  offset: Size,
  shift: Int = 0,
) -> List<u8> {
  find_at(file, file_size, label, offset, shift) else fail Damaged {
    file: file.name,
    problem: "the record at byte {offset - shift} is missing or damaged",
  }
}

// Adds a frame at `offset`, in place of whatever a crash left there, and returns its end. It still
// has to be synced.
pub fn add(
  edit appender: io.Appender,
  label: u32,
  offset: Size,
  body: [u8],
  shift: Int = 0,
) -> Size {
  // It adds just this frame, at this offset.
  claim before io.Appender.add(turn, data) {
    turn.size == offset - shift and data == encode(label, offset, body)
  }

  claim before io.Appender.cut_to(_, size) { size == offset - shift }
  claim if succeeds {
    io.Appender.add returned _ and result == offset + header_size + body.size
  }

  at = Size(offset - shift)
  if appender.size < at {
    fail Damaged { file: appender.file.name, problem: "it has been cut short" }
  }

  if appender.size > at {
    appender.cut_to(at)
    appender.sync()
  }

  appender.add(encode(label, offset, body))
  appender.size + shift
}

// A frame that holds one value.
pub fn of_value<T: Bytes<Anywhere>>(label: u32, offset: Size, value: T) -> List<u8> {
  claim parse(label, offset, result) is some(body) and body == bytes.encode(value)

  encode(label, offset, bytes.encode(value))
}

// Reads such a frame, and moves `offset` past it.
pub fn read_value<T: Bytes<Anywhere> + Owned>(
  file: io.File,
  label: u32,
  edit offset: Size,
  shift: Int = 0,
) -> T {
  body = read_at(file, file.size(), label, offset, shift)
  value = bytes.try_decode<T>(body) else fail Damaged {
    file: file.name,
    problem: "the record at byte {offset - shift} has an unknown format",
  }

  offset += header_size + body.size
  value
}

pub fn first_value<T: Bytes<Anywhere> + Owned>(root: io.Folder, path: Str, label: u32) -> T {
  var offset: Size = 0
  read_value<T>(root.open(path), label, edit offset)
}
