import sim
import system { FakeDisk }
import tasks
import ./pauses { at_each_file_operation }

with Fs, Disk, FileInfo, FileControl = FakeDisk.new()

fn commit(transaction: Size) -> Record { Record { changes: [], outcome: :commit(transaction) } }

// A log of this many commits, with three in each segment, and where it ends.
fn written(root: io.Folder, count: Int) -> (PageLog, Position) {
  io.make_folders("log")
  io.save("gate", "")
  log = PageLog {
    root,
    folder: "log",
    note: Note { root, path: "note", id: 7 },
    gate: "gate",
    segment_size: 3 * (frames.header_size + bytes.encode(commit(1)).size),
    id: 7,
  }

  var end = Position {}
  for transaction in 1..=count { end = log.append(end, commit(transaction)).next }
  (log, end)
}

fn entries_from(log: PageLog, from: Position) -> List<Entry> {
  var all = List<Entry>()
  for entries in log.read(from) { all.extend(entries) }
  all
}

test "the log reads back across segments, from any record" {
  root = io.Folder.open_to_edit(".")
  (log, end) = written(root, each(5, 6, 7))
  all = entries_from(log, Position {})
  expect all.size >= 5 and all.last()?.next == end
  for index, entry in all {
    expect entry.record == commit(index + 1)
    expect entries_from(log, entry.next) == all[index + 1..]
  }
}

test "a torn last record is left out, and written over" {
  root = io.Folder.open_to_edit(".")
  (log, _) = written(root, 5)
  size = Fs.files["log/0000000001"].size - each(1, 20)
  Fs.files["log/0000000001"].truncate(size)
  all = entries_from(log, Position {})
  expect all.size == 4
  _ = log.append(all[3].next, commit(9))
  expect entries_from(log, all[3].next).map(entry => entry.record) == [commit(9)]
}

test "damage before the last record isn't taken for the end of the log" {
  root = io.Folder.open_to_edit(".")
  (log, _) = written(root, 8)
  match each(0..4) {
    0 => {
      at = each(0, 5, 13, 22)
      Fs.files["log/0000000002"][at] ^= 1
    }
    1 => _ = Fs.files["log/0000000001"].pop()
    2 => io.remove("log/0000000001")
    else => io.save("log/0000000001", io.read("log/0000000000"))
  }

  expect entries_from(log, Position {}) fails Damaged { .. }
}

test "a segment that no longer reaches a known position is reported" {
  root = io.Folder.open_to_edit(".")
  (log, end) = written(root, 5)
  if each(true, false) { io.remove("log/0000000001") } else { _ = Fs.files["log/0000000001"].pop() }
  expect entries_from(log, end) fails Damaged { .. }
}

// Adds a record as `append` does, but slowly, and with a sync that fails and so takes it back.
fn append_in_vain(log: PageLog, at: Position, record: Record) {
  var turn = log.root.open_appender(log.path(at.segment))
  turn.add(frames.encode(log.label(at.segment), at.offset, bytes.encode(record)))
  _ = tasks.sleep(1s)
  Fs.failing_syncs = 1
  expect turn.sync() fails _
}

test "a reader never sees a record that its writer may still take back" {
  root = io.Folder.open_to_edit(".")
  (log, end) = written(root, 1)
  if each(true, false) { log.note.open().write(1, end) }
  (_, seen) = tasks.all(
    () => append_in_vain(log, end, commit(2)),
    () => {
      _ = tasks.sleep(500ms)
      entries_from(log, Position {})
    },
  )

  expect seen.map(entry => entry.record) == [commit(1)]
}

const most_operations = 80

test "nor does one that's held up at any step while the writer adds that record" {
  root = io.Folder.open_to_edit(".")
  (log, end) = written(root, 1)
  if each(true, false) { log.note.open().write(1, end) }
  replaces_gate = each(false, true)
  (exit_code, _) = at_each_file_operation(
    most_operations,
    () => sim.process(() => {
      expect entries_from(log, Position {}).map(entry => entry.record) == [commit(1)]
      0
    }),
    _ => {
      if replaces_gate { io.save("gate", "") }  // As `note_roster` may.
      append_in_vain(log, end, commit(2))
    },
    longest_pause: 500ms,  // So the reader goes on before the writer's sync fails.
  )

  expect exit_code == 0
}

test "a writer that's waiting for a reader goes on waiting if the gate is replaced" {
  root = io.Folder.open_to_edit(".")
  (log, end) = written(root, 1)
  reader = root.open(log.path(0))
  expect log.try_lock_to_read(reader, 0s)
  (entry, _) = tasks.all(
    () => log.append(end, commit(2)),
    () => {
      _ = tasks.sleep(500ms)
      io.save("gate", "")
      _ = tasks.sleep(500ms)
      expect Fs.files[log.path(0)].size == end.offset
      reader.unlock()
    },
  )

  expect entries_from(log, end) == [entry]
}
