// Damaged files have to be reported, and never turned into wrong rows.
import server/scenarios {
  becomes_true, power_loss, read_file_bytes, start_command, remove_file, run_command, write_file,
}
import ./frames
import ./scene { ack, back_up, churn, contents_of, output, with_store, with_tool }

with scenarios

table File      | path: Str {
  settings      | "db/settings"
  store_pages   | "db/store/pages"
  decoder_pages | "db/decoder/pages"
  bookmark      | "db/decoder/bookmark"
  feed          | "db/decoder/feed"
  last_segment  | "db/log/0000000005"
}

const readers: List<Text> = [
  "scan db",
  "decode db",
  "feed db",
  "feed db --after 5",
  "snapshot db --as-of 5",
  "run db",
]

// Leaves the last segment past both page files, so that every byte of it is needed. Stores that are
// filled with different keys of one letter have files of the same sizes.
fn fill_store(store: Str = "db", key: Str = "b") {
  _ = output("run {store}", churn(0, 4).replace("put a", "put {key.upper_ascii()}"))
  _ = output("decode {store}")
  _ = output("run {store}", List.filled_by(7, n => "put {key} {n}\n").join(""))
  _ = output("decode {store}")
}

// Gives the file these contents. Then each command has to be as right as before, or to report
// damage in `blamed`, and at least one has to report it.
fn expect_right_or_reported(file: File, contents: [u8], blamed: Str) {
  right = readers.map(command => output(command))
  write_file(file.path, contents)

  var reports = 0
  for index, command in readers {
    finished = run_command(command)
    if finished.exit_code == 0 {
      expect finished.stdout == right[index]
    } else {
      expect finished.exit_code == 4 and finished.stderr.contains(blamed)
      expect right[index].starts_with(finished.stdout)
      reports += 1
    }
  }

  expect reports > 0
}

test "after any one byte is changed or a file is cut, each command is right or reports it" (
  file: File,
  place: u16,
  is_cut: Bool,
) {
  with_store(() => {
    fill_store()
    var contents = contents_of(file.path)
    at = Int(place) % contents.size
    if is_cut { contents.truncate(at) } else { contents[at] ^= 0x10 }
    expect_right_or_reported(file, contents, file.path)
  })
}

test "and so it is after any file is replaced by another store's, however alike they are" {
  file = each(File.all)
  with_store(() => {
    _ = output("init other --page-size 64 --segment-size 256")
    fill_store()
    fill_store("other", "c")

    // With the wrong settings, it's the other files that don't belong.
    blamed = if file is :settings { "db/" } else { file.path }
    expect_right_or_reported(file, contents_of(file.path.replace("db/", "other/")), blamed)
  })
}

test "a commit that's in the feed can't quietly vanish from the log" {
  with_store(() => {
    fill_store()
    match each(0..2) {
      0 => remove_file(File.last_segment.path)
      else => {
        contents = contents_of(File.last_segment.path)
        write_file(File.last_segment.path, contents[..contents.size - 1])
      }
    }

    for command in ["run db", "decode db", "scan db"] { expect run_command(command).exit_code == 4 }
  })
}

const first_segment = "db/log/0000000000"
const note = "db/store/last_commit"
const four_commits = "put a 1\nput b 2\nput c 3\nput d 4\n"

// Every command that reads the log has to name the segment, and none may write over what's left.
fn expect_reported(segment: Str) {
  left = read_file_bytes(segment)
  for command in ["scan db", "get db a", "status db", "decode db", "run db"] {
    finished = run_command(command, input: "put e 5\n")
    expect finished.exit_code == 4 and finished.stdout == "" and finished.stderr.contains(segment)
  }

  expect read_file_bytes(segment) == left
}

type WriterEnd = finished | mistake | killed

test "commits that aren't decoded yet can't quietly vanish, however their writer ended" {
  with_tool(() => {
    _ = output("init db")
    match each(WriterEnd.all) {
      :finished => {
        _ = output("run db", four_commits)
        power_loss()
      }
      :mistake => {
        expect run_command("run db", input: "{four_commits}oops\n").exit_code == 1
        power_loss()
      }
      :killed => {
        writer = start_command("run db")
        writer.type_text(four_commits)
        expect becomes_true(1s, () => writer.stdout().ends_with("committed 4\n"))
        writer.signal(:kill)
      }
    }

    whole = contents_of(first_segment)
    kept: Int? = each(none, 0, 100, whole.size - 1)
    if kept is some(size) {
      write_file(first_segment, whole[..size])
    } else {
      remove_file(first_segment)
    }

    expect_reported(first_segment)
  })
}

type Harm = changed | cut | zeroed

test "damage anywhere in a log that isn't decoded is reported" (harm: Harm, place: u16) {
  with_tool(() => {
    _ = output("init db")
    _ = output("run db", four_commits)
    var contents = contents_of(first_segment)
    at = Int(place) % contents.size
    match harm {
      :changed => contents[at] ^= 0x10
      :cut => contents.truncate(at)
      :zeroed => contents[at..].fill(0)
    }

    write_file(first_segment, contents)
    expect_reported(first_segment)
  })
}

test "the decoder misses the last segments, though the store no longer needs them" {
  with_store(() => {
    _ = output("run db", churn(0, 6))

    // Transaction n's work fills one segment, and its commit begins segment n.
    first_lost = each(1..=6)
    for segment in first_lost..=6 { remove_file("db/log/{segment.zero_pad(10)}") }
    expect run_command("decode db").exit_code == 4
    expect output("feed db").lines().size == first_lost - 1
  })
}

// A store that was made before there were notes has none either.
test "a note of the last commit that's torn or missing changes no row, and the next writer mends it" {
  with_tool(() => {
    _ = output("init db")
    _ = output("run db", four_commits)
    whole = contents_of(note)
    match each(0..3) {
      0 => remove_file(note)
      1 => write_file(note, whole[..10])
      else => write_file(note, whole[..20].list() + List.filled(8, u8(9)))
    }

    expect output("scan db") == "a 1\nb 2\nc 3\nd 4\n"
    expect output("decode db") == "decoded through 4\n"
    expect output("run db") == "" and contents_of(note) == whole
  })
}

test "a bookmark that's been put back behind the decoder's page file can't make the feed skip" {
  with_store(() => {
    _ = output("run db", churn(0, 1))
    _ = output("decode db")
    earlier = contents_of(File.bookmark.path)
    _ = output("run db", churn(1, 6))
    _ = output("decode db")
    _ = output("run db", "put b 1\n")

    write_file(File.bookmark.path, earlier)
    finished = run_command("decode db")
    expect finished.exit_code == 4 and finished.stderr.contains(File.bookmark.path)
    expect output("feed db").lines().size == 1
  })
}

// Makes a store and a copy of it, which has the same id.
fn init_with_clone() {
  for store in ["db", "other"] { _ = output("init {store}") }
  for name in ["settings", "store/pages", "decoder/pages", "decoder/bookmark"] {
    write_file("other/{name}", contents_of("db/{name}"))
  }
}

test "a clone's log can't take the bookmark back to an earlier transaction" {
  with_tool(() => {
    init_with_clone()
    _ = output("run db", four_commits)
    _ = output("decode db")
    _ = output("run other", churn(0, 2))
    bookmark = contents_of(File.bookmark.path)

    write_file(first_segment, contents_of("other/log/0000000000"))
    expect_reported(first_segment)
    expect contents_of(File.bookmark.path) == bookmark
  })
}

test "nor can it slip commits in behind the bookmark" {
  with_tool(() => {
    init_with_clone()
    _ = output("run db", churn(0, 2))
    _ = output("decode db")
    _ = output("run other", four_commits)

    write_file(first_segment, contents_of("other/log/0000000000"))
    finished = run_command("decode db")
    expect finished.exit_code == 4 and finished.stderr.contains("follows more commits")
  })
}

test "another store's log is refused even where its commits fit the bookmark" {
  with_tool(() => {
    for store in ["db", "other"] { _ = output("init {store}") }
    _ = output("run db", "put a 1\n")
    _ = output("decode db")
    _ = output("run other", "put b 1\nput c 2\n")

    write_file(first_segment, contents_of("other/log/0000000000"))
    expect_reported(first_segment)
  })
}

test "a value that looks like a record can't make a torn log look damaged" {
  with_tool(() => {
    // Its author finds out from a store of their own where in the log the value will be.
    for store in ["db", "other"] { _ = output("init {store}") }
    _ = output("run other", "put a {"?".repeat(frames.header_size + 3)} end\n")
    offset = contents_of("other/log/0000000000").find_bytes("???") else panic("it's in the log")
    tries = List.filled_by(900, n => frames.encode(0, offset, "{100 + n}"))
    forged = tries.first_where(frame => frame.is_ascii() and not frame.has('\n'))
      else panic("one checksum in 16 is text")
    expect run_command("run db", input: concat(["put a ", forged, " end\n"])).exit_code == 0

    // This is what a writer leaves if it's killed just before the record's last byte.
    whole = contents_of(first_segment)
    expect whole[offset..].starts_with(forged)
    write_file(first_segment, whole[..whole.size - 1])
    remove_file(note)
    expect output("run db", "put b 2\n") == "committed 1\n" and output("scan db") == "b 2\n"
  })
}

const roster = "db/decoder/consumers/record"

test "if the record of consumers is damaged or lost, a trim says so and discards nothing" {
  with_store(() => {
    _ = output("init other")
    _ = output("run db", four_commits)
    _ = output("decode db")
    ack("a", 1)

    var contents = contents_of(roster)
    match each(0..5) {
      0 => remove_file(roster)
      1 => {
        remove_file(roster)
        remove_file("db/decoder/consumers")
      }
      2 => write_file(roster, contents_of(roster.replace("db/", "other/")))
      3 => write_file(roster, contents[..each(0..contents.size)])
      else => {
        contents[each(0..contents.size)] ^= 0x10
        write_file(roster, contents)
      }
    }

    files = back_up()
    finished = run_command("trim db 4")
    expect finished.exit_code == 4 and finished.stdout == "" and finished.stderr.contains(roster)
    expect back_up() == files and output("feed db").lines().size == 4
  })
}

test "after any byte of a trimmed feed is changed, or it's cut, each command is right or reports it" {
  trimmed = each(1, 3, 4)
  with_store(() => {
    _ = output("run db", four_commits)
    _ = output("decode db")
    _ = output("trim db {trimmed}")
    commands: List<Text> = [
      "consumers db",
      "feed db",
      "feed db --after {trimmed} --marks",
      "snapshot db --as-of {trimmed}",
      "trim db 0",
    ]
    right = commands.map(command => run_command(command))

    whole = contents_of(File.feed.path)
    is_cut = each(true, false)
    for at in 0..whole.size {
      var contents = copy whole
      if is_cut { contents.truncate(at) } else { contents[at] ^= 0x10 }
      write_file(File.feed.path, contents)

      var reports = 0
      for index, command in commands {
        finished = run_command(command)
        if finished == right[index] { continue }
        expect finished.exit_code == 4
          and finished.stdout == ""
          and finished.stderr.contains(File.feed.path)
        reports += 1
      }

      expect reports > 0
    }
  })
}

test "a bookmark that's been put back behind a trim is reported, and the feed is left alone" {
  with_tool(() => {
    _ = output("init db")
    _ = output("run db", "put z 0\n")
    _ = output("decode db")
    earlier = contents_of(File.bookmark.path)
    _ = output("run db", four_commits)
    _ = output("decode db")
    _ = output("trim db 3")

    write_file(File.bookmark.path, earlier)
    files = back_up()
    for command in ["decode db", "feed db --after 3", "snapshot db", "trim db 1"] {
      finished = run_command(command)
      expect finished.exit_code == 4 and finished.stderr.contains(File.bookmark.path)
    }

    expect back_up() == files
  })
}
