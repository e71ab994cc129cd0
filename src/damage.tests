// Damaged files have to be reported, and never turned into wrong rows.
import server/scenarios { read_file_bytes, remove_file, run_command, write_file }
import ./scene { churn, output, with_store }

with scenarios

table File      | path: Str {
  settings      | "db/settings"
  store_pages   | "db/store/pages"
  decoder_pages | "db/decoder/pages"
  bookmark      | "db/decoder/bookmark"
  feed          | "db/decoder/feed"
  last_segment  | "db/log/0000000005"
}

const readers: List<Text> = ["scan db", "decode db", "feed db", "feed db --after 5", "run db"]

// Leaves the last segment past both page files, so that every byte of it is needed.
fn fill_store() {
  _ = output("run db", churn(0, 4))
  _ = output("decode db")
  _ = output("run db", List.filled_by(7, n => "put b {n}\n").join(""))
  _ = output("decode db")
}

test "after any one byte is changed or a file is cut, each command is right or reports it" (
  file: File,
  place: u16,
  is_cut: Bool,
) {
  with_store(() => {
    fill_store()
    right = readers.map(command => output(command))
    var contents = read_file_bytes(file.path) else panic("the store has that file")
    at = Int(place) % contents.size
    if is_cut { contents.truncate(at) } else { contents[at] ^= 0x10 }
    write_file(file.path, contents)

    var reports = 0
    for index, command in readers {
      finished = run_command(command)
      if finished.exit_code == 0 {
        expect finished.stdout == right[index]
      } else {
        expect finished.exit_code == 4 and finished.stderr.contains(file.path)
        expect right[index].starts_with(finished.stdout)
        reports += 1
      }
    }

    expect reports > 0
  })
}

test "a commit that's in the feed can't quietly vanish from the log" {
  with_store(() => {
    fill_store()
    match each(0..2) {
      0 => remove_file(File.last_segment.path)
      else => {
        contents = read_file_bytes(File.last_segment.path) else panic("the store has that file")
        write_file(File.last_segment.path, contents[..contents.size - 1])
      }
    }

    for command in ["run db", "decode db", "scan db"] { expect run_command(command).exit_code == 4 }
  })
}
