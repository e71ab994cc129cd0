test "patches rebuild the page" (edits: List<(u8, u8)>) {
  was = List.filled_by(256, at => u8(at % 3))
  var now = copy was
  for (at, byte) in edits { now[at] = byte }
  expect replays_exactly(was, now)
}

test "only the bytes that changed are logged" {
  expect between("same", "same").is_empty()
  expect between("a-c----------------z", "A-C----------------Z")
    == [Patch { offset: 0, bytes: "A-C".bytes }, Patch { offset: 19, bytes: "Z".bytes }]
}
