// Readers and those who change a store never keep each other waiting for long.
import tasks
import server/scenarios { remove_file, set_disk_fault, start_command, write_file }
import ./scene { contents_of, output, with_tool }

with scenarios

// What a crash may leave behind.
type Left = nothing | no_note | torn_end | unnoted_commit

// The row "a" is 1 from the first transaction on, which is decoded. The second isn't.
fn Left.prepare(self) {
  _ = output("init db")
  _ = output("run db", "put a 1\n")
  _ = output("decode db")
  first_note = contents_of("db/store/last_commit")
  _ = output("run db", "put b 2\n")
  match self {
    :nothing => {}
    :no_note => remove_file("db/store/last_commit")
    :torn_end => write_file("db/log/0000000000", concat([contents_of("db/log/0000000000"), "torn"]))
    :unnoted_commit => write_file("db/store/last_commit", first_note)
  }
}

const readers = 12
const sync_time = 20ms

test "a change takes about as long as its own syncs, and each reader gets its answer" {
  left = each(Left.all)
  (reader, answer) =
    each(("get db a", "1\n"), ("snapshot db --as-of 0", "through 0 mark {"0".repeat(16)}\n"))
  command = each("run db", "decode db", "trim db 0")
  with_tool(() => {
    left.prepare()
    set_disk_fault(:slow(sync_time))
    end = Clock.monotonic() + 3s
    _ = tasks.map_index(readers + 1, index => {
      _ = tasks.sleep(7ms * index)
      if index < readers {
        while Clock.monotonic() < end {
          began = Clock.monotonic()
          expect output(reader) == answer and Clock.monotonic() - began < 1s
        }
      } else {
        _ = output(command, "put c 3\n".repeat(10))
        expect Clock.monotonic() < end - 1s
      }
    })
  })
}

test "nor does a writer that never rests keep a reader waiting" {
  left = each(Left.all)
  with_tool(() => {
    left.prepare()
    set_disk_fault(:slow(sync_time))
    writer = start_command("run db", piped_input: "put c 3\n".repeat(100))
    while writer.exit_code() is none {
      began = Clock.monotonic()
      expect output("get db a") == "1\n" and Clock.monotonic() - began < 1s
    }

    expect writer.exit_code() == 0
  })
}
