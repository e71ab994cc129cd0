import server/scenarios { CommandResult, run_command }
import ./scene { expect_trimmed, output, with_tool }

with scenarios

// The lines are numbered 1, 2, 4 and 5, and have 1, 2, 2 and 1 changes.
fn with_fund(scene: fn()) {
  with_tool(() => {
    _ = output("init db")
    _ = output(
      "run db",
      "put m1 Ann,41000\nbegin\nput m2 Bo,38000\nput m3 Cy,52000\ncommit\nmove m1\n"
        + "begin\nput m1 Ann,43500\ndelete m2\ncommit\nput m4 Di,29000\n",
    )
    expect output("decode db") == "decoded through 5\n"
    scene()
  })
}

test "a consumer reads the feed a portion at a time, and acknowledges nothing by it" {
  with_fund(() => {
    expect output("feed db --limit 3").lines() == [
      `{"transaction":1,"changes":[{"op":"insert","key":"m1","before":null,"after":"Ann,41000"}]}`,
      `{"transaction":2,"changes":[{"op":"insert","key":"m2","before":null,"after":"Bo,38000"},`
        + `{"op":"insert","key":"m3","before":null,"after":"Cy,52000"}]}`,
    ]
    expect output("feed db --after 2 --mark 0244d8444156da29 --limit 2").lines() == [
      `{"transaction":4,"changes":[{"op":"update","key":"m1","before":"Ann,41000","after":"Ann,43500"},`
        + `{"op":"delete","key":"m2","before":"Bo,38000","after":null}],"mark":"9b04bf69bc029238"}`,
    ]
    expect output("feed db --after 4 --mark 9b04bf69bc029238 --limit 1000").lines() == [
      `{"transaction":5,"changes":[{"op":"insert","key":"m4","before":null,"after":"Di,29000"}],`
        + `"mark":"60133bf330ddb091"}`,
    ]
    expect output("feed db --after 5 --mark 60133bf330ddb091 --limit 1") == ""
    expect output("consumers db") == "trimmed through 0\n"
  })
}

test "a portion ends before the first line that doesn't fit, though a later one would" {
  with_fund(() => {
    lines = output("feed db").lines()
    for (limit, count) in [(1, 1), (2, 1), (3, 2), (4, 2), (5, 3), (6, 4), (7, 4)] {
      expect output("feed db --limit {limit}").lines() == lines[..count]
    }
  })
}

test "a transaction with more changes than the limit is printed whole, and by itself" {
  with_fund(() => {
    lines = output("feed db --marks").lines()
    expect output("feed db --after 1 --marks --limit 1").lines() == lines[1..2]
    expect output("feed db --after 2 --mark 0244d8444156da29 --limit 1").lines() == lines[2..3]
  })
}

test "a limit is any whole number from 1 on, and anything else is a wrong command line" {
  with_fund(() => {
    for limit in ["06", "+6", "9223372036854775807", "99999999999999999999999"] {
      expect output("feed db --limit {limit}") == output("feed db")
    }

    for limit in ["", "0", "00", "-1", "+", "++1", "1.5", "1e3", "x", "-99999999999999999999999"] {
      expect run_command("feed db --limit={limit}") == CommandResult {
        exit_code: 2,
        stderr: "rowfeed: --limit must be a whole number, 1 or more (see --help)\n",
      }
    }

    for options in ["--limit 0", "--limit -1", "--limit"] {
      finished = run_command("feed db {options}")
      expect finished.exit_code == 2 and finished.stdout == ""
    }
  })
}

test "a number or mark that's refused is refused in the same way with a limit" {
  with_fund(() => {
    _ = output("trim db 1")
    expect_trimmed("feed db --limit 2", 1)
    for (options, reason) in [
      ("--after 2 --mark f292bfdf743ba4dd", "restored"),
      ("--after 5 --mark f292bfdf743ba4dd", "restored"),
      ("--after 6 --mark 60133bf330ddb091", "restored"),
      ("--after 6", "only reaches 5"),
      ("--after 6 --marks", "only reaches 5"),
      ("--mark 0000000000000000", "trimmed"),
    ] {
      refused = run_command("feed db {options} --limit 2")
      expect refused.exit_code == 1 and refused.stdout == "" and refused.stderr.contains(reason)
      expect refused == run_command("feed db {options}")
    }
  })
}
