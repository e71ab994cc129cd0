import system { FakeDisk }
import ./images { Record }
import ./last_commit { Note }

with Fs, Disk, FileInfo, FileControl = FakeDisk.new()

test "a commit that's out of sequence is reported as damage" {
  var progress = Progress(Position {}), pages = Images(64)
  entry = Entry {
    record: Record { changes: [], outcome: :commit(2) },
    size: 30,
    next: Position { offset: 30 },
  }

  root = io.Folder.open_to_edit(".")
  note = Note { root, path: "note", id: 7 }
  log = PageLog { root, folder: "log", note, gate: "gate", segment_size: 100, id: 7 }
  expect progress.follow(log, edit pages, entry, (_, _) => {}) fails _
  expect pages.transaction == 0 and progress.next == Position {}
}
