// The promises that have to hold through kills, power cuts, failing disks and other processes.
import sim
import tasks
import server/scenarios { check_all_or_nothing, power_loss, read_file, run_command, set_disk_fault }
import ./pauses { at_each_file_operation }
import ./scene { has_segment, long, mark_on, output, with_store, with_tool }

with scenarios

const most_operations = 300

// Transaction n sets the row "n" to a value that fills a segment. Before it comes rolled-back work.
fn transactions(from: Int, to: Int) -> Text {
  List
    .filled_by(to - from + 1, index => {
      "begin\nput junk {long}\nrollback\nput n {long}{from + index}\n"
    })
    .join("")
}

// The whole feed for those, written out without the program's help.
fn expected_feed(through: Int) -> Text {
  List
    .filled_by(through, index => {
      (op, before) = if index == 0 { ("insert", "null") } else { ("update", "\"{long}{index}\"") }
      change =
        "\{\"op\":\"{op}\",\"key\":\"n\",\"before\":{before},\"after\":\"{long}{index + 1}\"}"
      "\{\"transaction\":{index + 1},\"changes\":[{change}]}\n"
    })
    .join("")
}

fn last_committed() -> Int {
  output("get db n").trim().strip_prefix(long)?.to_int() else panic("the row ends in a number")
}

// Cuts the power, and checks that the store and the feed agree with each other and with what was
// seen before. Then checks that both can go on.
fn check_recovery(acknowledged: Int, feed_seen: Str) {
  power_loss()
  committed = last_committed()
  expect committed >= acknowledged
  expect expected_feed(committed).starts_with(feed_seen)

  expect output("run db", transactions(committed + 1, committed + 1))
    .ends_with("committed {committed + 1}\n")
  expect output("decode db") == "decoded through {committed + 1}\n"
  expect output("feed db") == expected_feed(committed + 1)
  expect output("scan db") == "n {long}{committed + 1}\n"
}

test "whatever befalls the decoder, the feed has each transaction once" {
  with_store(() => {
    _ = output("run db", transactions(1, 3))
    seen = simulate(() => {
      _ = run_command("decode db")
      run_command("feed db").stdout
    })

    check_recovery(3, seen)
    expect not has_segment(0)
  })
}

test "whatever befalls the writer, the feed has just what the store kept" {
  with_store(() => {
    _ = output("run db", transactions(1, 1))
    _ = output("decode db")
    printed = simulate(() => run_command("run db", input: transactions(2, 3)).stdout)

    // The decoder runs before the power fails, and so meets whatever the writer left unsynced.
    _ = output("decode db")
    check_recovery(1 + printed.count("committed"), output("feed db"))
  })
}

test "a decoder that's interrupted and run again loses nothing to a power cut" {
  with_store(() => {
    _ = output("run db", transactions(1, 2))
    simulate(() => { _ = run_command("decode db") })
    _ = output("run db", transactions(3, 3))
    _ = output("decode db")
    check_recovery(3, output("feed db"))
  })
}

test "a writer, two decoders and readers can all work at once" {
  with_store(() => {
    _ = output("run db", transactions(1, 2))
    commands: List<Text> = [
      "run db", "decode db", "decode db", "feed db", "scan db", "mirror db copy",
    ]

    // That's time for any other command to finish. Longer pauses can add up to 10 s, and then the
    // second decoder rightly says that it's waiting.
    sim.set_max_delay(400ms)
    printed = simulate(only: [], () => tasks.map_index(commands.size, index => {
      _ = tasks.sleep(1ms * Sim.below(60))
      output(commands[index], if index == 0 { transactions(3, 5) } else { "" })
    }))

    expect [2, 3, 4, 5].any(n => printed[4] == "n {long}{n}\n")
    check_recovery(5, printed[3])
    expect output("mirror db copy") == "copied through 6\n"
    expect read_file("copy") == "through 6\n" + output("scan db")
  })
}

test "whatever fails, a store is made whole or not at all" {
  with_tool(() => check_all_or_nothing("init db", reads: ["status db"]))
}

test "whatever fails, the plain copy is the old one or the new one" {
  with_store(() => {
    _ = output("run db", transactions(1, 1))
    _ = output("decode db")
    _ = output("mirror db copy")
    _ = output("run db", transactions(2, 2))
    _ = output("decode db")
    check_all_or_nothing("mirror db copy")
  })
}

test "a commit isn't built on a record that the disk failed to sync, and then to take back" {
  with_store(() => {
    _ = output("run db", "put a 1\nput b 2\n")
    check_all_or_nothing(
      "run db",
      input: "begin\nput a {long}\ndelete b\nput c {long}\ncommit\n",
      reads: ["scan db"],
      replay: "error(Disk.sync_yielding, 8, failed(other)), "
        + "error(Disk.truncate_and_reopen, 1, failed(other)), late_power_loss(after_failed_sync, 1)",
      ignored_files: ["db/log/0000000001", "db/log/0000000002", "db/store/pages"],
    )
  })
}

// What a failed sync has lost still reads back, and no later sync saves it.
test "wherever a writer is killed, and the next sync fails, what's reported later is kept" {
  with_store(() => {
    _ = output("run db", transactions(1, 1))
    _ = output("decode db")
    (killed, _) = at_each_file_operation(
      most_operations,
      () => run_command("run db", input: transactions(2, 2)),
      caller => sim.kill(caller),
    )

    // Its first sync is the bookmark's.
    set_disk_fault(:error_after(1), optional: true, checks_next_run: false)
    _ = run_command("scan db")
    set_disk_fault(:ok)

    var acknowledged = 1 + killed.stdout.count("committed")
    if each(true, false) {
      _ = output("decode db")
    } else {
      acknowledged = last_committed() + 1
      _ = output("run db", transactions(acknowledged, acknowledged))
    }

    check_recovery(acknowledged, output("feed db"))
  })
}

// Each of these lines is a batch, so one bookmark publishes several, and signposts between them.
test "whatever befalls a decoder that writes signposts, the feed resumes from each number" {
  with_tool(() => {
    _ = output("init db")
    value = "x".repeat(17_000)
    _ = output("run db", List.filled_by(5, n => "put m{n} {value}\n").join(""))
    simulate(() => { _ = run_command("decode db") })
    power_loss()

    expect output("decode db") == "decoded through 5\n"
    lines = output("feed db --marks").lines()
    expect lines.size == 5
    for after in 1..5 {
      mark = mark_on(lines[after - 1])
      expect output("feed db --after {after} --mark {mark} --limit 1").lines() == [lines[after]]
    }
  })
}
