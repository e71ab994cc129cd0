import server/scenarios {
  check_all_or_nothing, check_concurrent, power_loss, remove_file, run_command, write_file,
}
import ./scene { ack, back_up, contents_of, mark_at, output, with_store }

with scenarios

fn with_three_commits(scene: fn()) {
  with_store(() => {
    _ = output("run db", "put a 1\nmove a\nput b 2\n")
    _ = output("decode db")
    scene()
  })
}

test "consumers are added, moved either way, listed in byte order and forgotten" {
  with_three_commits(() => {
    expect output("consumers db") == "trimmed through 0\n"
    for (name, number) in [("b", 1), ("a", 3), ("Z", 0), ("b", 2), ("a", 1)] { ack(name, number) }
    power_loss()
    expect output("consumers db") == "trimmed through 0\nZ at 0\na at 1\nb at 2\n"

    expect output("forget db a") == "forgot a\n"
    power_loss()
    again = run_command("forget db a")
    expect again.exit_code == 1 and again.stdout == ""
    expect output("consumers db") == "trimmed through 0\nZ at 0\nb at 2\n"
  })
}

test "an ack is refused just as the feed would be, and then changes nothing" {
  with_three_commits(() => {
    ack("a", 1)
    files = back_up()
    for (number, mark) in [(0, mark_at(1)), (3, mark_at(1)), (4, mark_at(3))] {
      refusal = run_command("feed db --after {number} --mark {mark}")
      expect refusal.exit_code == 1
      for name in ["a", "b"] {
        expect run_command("ack db {name} {number} {mark}") == refusal
      }
    }

    expect run_command("ack db a 3 {mark_at(3)}0").exit_code == 2
    expect back_up() == files
  })
}

test "a name is 1 to 64 ASCII letters, digits, - or _, and begins with a letter" {
  with_three_commits(() => {
    for name in ["a", "Pay-roll_2", "x".repeat(64)] { ack(name, 0) }
    for name in ["''", "2a", "_a", "-a", "a.b", "a/b", "'a b'", "é", "aé", "x".repeat(65)] {
      expect run_command("ack db {name} 0 {mark_at(0)}").exit_code == 2
      expect run_command("forget db {name}").exit_code == 2
    }
  })
}

test "a record that's damaged or lost is reported, and isn't begun again" {
  with_three_commits(() => {
    ack("a", 1)
    path = "db/decoder/consumers/record"
    whole = contents_of(path)
    if each(true, false) { remove_file(path) } else { write_file(path, whole[..whole.size - 1]) }

    files = back_up()
    for command in ["consumers db", "forget db a", "ack db b 3 {mark_at(3)}"] {
      finished = run_command(command)
      expect finished.exit_code == 4 and finished.stdout == "" and finished.stderr.contains(path)
    }

    expect back_up() == files and output("feed db").lines().size == 2
  })
}

test "whatever fails, an ack or a forget happens wholly or not at all" {
  with_three_commits(() => {
    ack("a", 1)
    check_all_or_nothing(each("ack db a 3 {mark_at(3)}", "forget db a"), reads: ["consumers db"])
  })
}

test "two changes to the record take turns" {
  with_three_commits(() => {
    ack("a", 1)
    check_concurrent(
      each("ack db a 3 {mark_at(3)}", "forget db a"),
      "ack db b 2 {mark_at(2)}",
      reads: ["consumers db"],
    )
  })
}
