import server/scenarios { CommandResult, run_command }
import ./scene { ack, churn, contents_of, expect_trimmed, mark_at, output, with_store, with_tool }

with scenarios

// Transaction 3 only moves a row, so it has no line.
fn with_fund(scene: fn()) {
  with_tool(() => {
    _ = output("init db")
    _ = output(
      "run db",
      "put m1 Ann,41000\nput m2 Bo,38000\nmove m1\n"
        + "begin\nput m1 Ann,43500\ndelete m2\ncommit\nput m3 Cy,52000\n",
    )
    expect output("decode db") == "decoded through 5\n"
    scene()
  })
}

test "a trim keeps what a consumer needs, and a snapshot stands in for the rest" {
  with_fund(() => {
    expect output("ack db payroll 3 1466289ab59a39f7") == "payroll at 3\n"
    expect output("trim db 5") == "trimmed through 2\nheld by payroll at 3\n"
    expect_trimmed("feed db --after 1 --mark f292bfdf743ba4dd", 2)
    expect output("snapshot db --as-of 2")
      == "through 2 mark 1466289ab59a39f7\nm1 Ann,41000\nm2 Bo,38000\n"
    expect output("feed db --after 2 --mark 1466289ab59a39f7").lines() == [
      `{"transaction":4,"changes":[{"op":"update","key":"m1","before":"Ann,41000","after":"Ann,43500"},`
        + `{"op":"delete","key":"m2","before":"Bo,38000","after":null}],"mark":"ad260fc03045f206"}`,
      `{"transaction":5,"changes":[{"op":"insert","key":"m3","before":null,"after":"Cy,52000"}],`
        + `"mark":"9b04bf69bc029238"}`,
    ]
  })
}

test "whatever starts below the trim is refused, and a wrong mark still is" {
  with_fund(() => {
    first = mark_at(1)
    expect output("trim db 3") == "trimmed through 2\n"
    for command in [
      "feed db",
      "feed db --marks",
      "feed db --after 1",
      "feed db --mark 0000000000000000",
      "feed db --after 1 --mark 0123456789abcdef",
      "snapshot db --as-of 0",
      "snapshot db --as-of 1",
    ] {
      expect_trimmed(command, 2)
    }

    expect run_command("ack db a 1 {first}") == run_command("feed db --after 1 --mark {first}")
    expect run_command("feed db --after 2 --mark {first}").stderr.contains("restored")
    expect output("consumers db") == "trimmed through 2\n"
  })
}

test "a consumer holds a trim only if there's a line after its number" {
  with_fund(() => {
    for (name, number) in [("b", 2), ("a", 3), ("Z", 0), ("c", 4)] { ack(name, number) }
    expect output("trim db 0") == "trimmed through 0\n"
    expect output("trim db 3") == "trimmed through 0\nheld by Z at 0\n"
    _ = output("forget db Z")
    expect output("trim db 3") == "trimmed through 2\n"
    expect output("trim db 4") == "trimmed through 2\nheld by a at 3\nheld by b at 2\n"
    expect output("trim db 1") == "trimmed through 2\n"
  })
}

test "a trim beyond what's decoded discards nothing" {
  with_fund(() => {
    _ = output("run db", "put m4 Di,1\n")
    finished = run_command("trim db 6")
    expect finished.exit_code == 1 and finished.stdout == "" and output("feed db").lines().size == 4
  })
}

fn feed_size() -> Int { contents_of("db/decoder/feed").size }

test "the space comes back, even from part of a batch, and decoding goes on" {
  with_tool(() => {
    _ = output("init db")
    _ = output("run db", churn(0, 10))
    _ = output("decode db")
    whole = feed_size()
    _ = output("trim db 9")
    expect feed_size() < whole / 8
    _ = output("trim db 10")
    expect feed_size() < 64 and output("feed db --after 10") == ""

    _ = output("run db", "delete a\n")
    expect output("decode db") == "decoded through 11\n"
    expect output("feed db --after 10 --mark {mark_at(10)}")
      .ends_with(`"after":null}],"mark":"0000000000000000"}` + "\n")
  })
}
