import system { FakeDisk }

test "a frame reads back, but only in its own place" (body: List<u8>, offset: u32, rest: List<u8>) {
  frame = encode(7, offset, body)
  expect parse(7, offset, frame + rest)?.list() == body
  expect parse(8, offset, frame) is none and parse(7, Int(offset) + 1, frame) is none
}

test "a frame that's cut short, or has any byte changed, is refused" {
  var frame = encode(7, 100, "body")
  at = each(0..24)
  expect parse(7, 100, frame[..at]) is none
  frame[at] ^= each(1, 0x80)
  expect parse(7, 100, frame) is none
}

fn append(offset: Size, body: [u8]) -> Size {
  var appender = io.open_appender("file")
  add(edit appender, 7, offset, body)
}

test "appending replaces a torn end" with Fs, Disk, FileInfo, FileControl = FakeDisk.new() {
  end = append(0, "one")
  Fs.files["file"].extend("half of a long frame that was being written")
  size = append(end, "two")
  expect Fs.files["file"] == encode(7, 0, "one") + encode(7, end, "two")
  expect read_at(io.open("file"), size, 7, end) == "two".bytes
  expect read_at(io.open("file"), size, 7, end + 1) fails Damaged { .. }
  expect append(size + 1, "three") fails Damaged { .. }
}

test "frames keep their offsets when the front of their file has gone"
    with Fs, Disk, FileInfo, FileControl = FakeDisk.new() {
  Fs.files["file"] = encode(7, 500, "one") + copy "torn".bytes
  var appender = io.open_appender("file")
  expect add(edit appender, 7, 523, "two", 500) == 546
  expect read_at(appender.file, appender.size, 7, 500, 500) == "one".bytes
  expect read_at(appender.file, appender.size, 7, 523, 500) == "two".bytes
  expect find_at(appender.file, appender.size, 7, 23) is none
}
