// These tests run the real main on a simulated machine.
import server/scenarios {
  CommandResult, becomes_true, check_all_or_nothing, check_concurrent, read_file, read_file_bytes,
  run_command, start_command, write_file,
}
import ./frames
import ./scene {
  back_up, churn, contents_of, has_segment, long, output, restore, with_store, with_tool,
}

test "init makes a store, but never over anything" with scenarios {
  with_tool(() => {
    expect run_command("init db") == CommandResult {}
    settings = read_file_bytes("db/settings")
    expect settings is not none
    expect run_command("init db --page-size 64").exit_code == 3
    expect read_file_bytes("db/settings") == settings

    write_file("papers/will", "mine")
    expect run_command("init papers").exit_code == 3
    expect run_command("init other --page-size 63").exit_code == 2
    expect run_command("init other --segment-size 0").exit_code == 2
  })
}

test "only committed work is in the table" with scenarios {
  with_store(() => {
    script = "put b 2\n\n# both\nbegin\nput a {long}\nput c 3\ncommit\nbegin\ndelete a\nrollback\n"
    expect output("run db", script) == "committed 1\ncommitted 2\nrolled back\n"
    expect output("run db", "delete c\nmove a\ntidy") == "committed 3\ncommitted 4\ncommitted 5\n"
    expect output("scan db") == "a {long}\nb 2\n"
    expect output("get db b") == "2\n"
    expect run_command("get db c")
      == CommandResult { exit_code: 1, stderr: "rowfeed: no row has that key\n" }
    expect run_command("scan nowhere").exit_code == 3
  })
}

test "a mistake stops the script, and its open transaction never commits" with scenarios {
  (ending, message) = each(
    ("", "line 4: the input ended inside a transaction"),
    ("begin\ncommit\n", "line 5: a transaction is already open"),
    ("put c\ncommit\n", "line 5: expected begin"),
    ("rollback\ncommit\n", "line 6: no transaction is open"),
  )
  with_store(() => {
    stopped = run_command("run db", input: "put a 1\nbegin\nput a {long}\nput b {long}\n{ending}")
    expect stopped.exit_code == 1 and stopped.stderr.contains(message)
    expect output("run db", "put c 3\n") == "committed 2\n"
    expect output("scan db") == "a 1\nc 3\n"
  })
}

test "a last line that may have been cut short isn't carried out" with scenarios {
  ending = each("delete m1", "put m1 Ann,4", "put m1 Ann,4\r", "move m1")
  with_store(() => {
    stopped = run_command("run db", input: "put m1 Ann,41000\nput m12 Bo,38000\n{ending}")
    expect output("scan db") == "m1 Ann,41000\nm12 Bo,38000\n"
    expect stopped.exit_code == 1 and stopped.stdout == "committed 1\ncommitted 2\n"
    expect stopped.stderr.contains("line 3:") and stopped.stderr.contains("newline")

    expect output("run db", "begin\nput m1 Ann,43500\ncommit") == "committed 3\n"
    expect output("decode db") == "decoded through 3\n"
    expect output("feed db --after 1").lines() == [
      `{"transaction":2,"changes":[{"op":"insert","key":"m12","before":null,"after":"Bo,38000"}]}`,
      `{"transaction":3,"changes":[{"op":"update","key":"m1","before":"Ann,41000","after":"Ann,43500"}]}`,
    ]
  })
}

test "whatever fails, a transaction happens completely or not at all" with scenarios {
  with_store(() => {
    _ = output("run db", "put a 1\nput b 2\n")
    script = "begin\nput a {long}\ndelete b\nput c {long}\ncommit\n"

    // An interrupted try leaves a rollback in the log, which shifts the positions in the other
    // files.
    varying: List<Text> = [
      "db/log/0000000001", "db/log/0000000002", "db/store/pages", "db/store/last_commit",
    ]
    check_all_or_nothing("run db", input: script, reads: ["scan db"], ignored_files: varying)
  })
}

test "two writers take turns" with scenarios {
  with_store(
    () => check_concurrent(
      "run db",
      "run db",
      reads: ["scan db"],
      first_input: "put a 1\nput b 1\n",
      second_input: "begin\nput a 2\nput b {long}\ncommit\n",
    )
  )
}

test "the feed has each transaction's net effect, and nothing for moves or rollbacks"
    with scenarios {
  with_store(() => {
    _ = output(
      "run db",
      """
        put ann "A" \\ é
        put bo {long}
        move bo
        tidy
        begin
        put ann {long}
        put cy {long}
        rollback
        begin
        put cy 1
        put bo 1
        put bo 2
        delete cy
        delete ann
        commit
        """,
    )
    expect output("feed db") == ""
    expect output("decode db") == "decoded through 5\n"
    expect output("feed db").lines() == [
      `{"transaction":1,"changes":[{"op":"insert","key":"ann","before":null,"after":"\"A\" \\ é"}]}`,
      `{"transaction":2,"changes":[{"op":"insert","key":"bo","before":null,"after":"`
        + long
        + `"}]}`,
      `{"transaction":5,"changes":[{"op":"delete","key":"ann","before":"\"A\" \\ é","after":null},`
        + `{"op":"update","key":"bo","before":"`
        + long
        + `","after":"2"}]}`,
    ]
  })
}

test "the decoder and a reader each resume where they left off" with scenarios {
  with_store(() => {
    for round in 0..4 {
      _ = output("run db", "put a {round}\nput b {round}\nmove a\n")
      for _ in 0..2 {
        expect output("decode db") == "decoded through {round * 3 + 3}\n"
      }
    }

    whole = output("feed db")
    expect whole.lines().size == 8
    for after in 0..=12 {
      expect output("feed db --after {after}").lines() == whole.lines()[after - after / 3..]
    }

    expect run_command("feed db --after 13").exit_code == 1
  })
}

test "a transaction that's open is decoded only once it commits" with scenarios {
  with_store(() => {
    writer = start_command("run db")
    writer.type_text("begin\nput a {long}\nput b {long}\n")
    expect becomes_true(1s, () => read_file_bytes("db/log/0000000000") is not none)
    expect output("decode db") == "decoded through 0\n" and output("scan db") == ""

    writer.type_text("delete b\ncommit\n")
    expect becomes_true(1s, () => writer.stdout() == "committed 1\n")
    expect output("decode db") == "decoded through 1\n"
    expect output("feed db")
      == `{"transaction":1,"changes":[{"op":"insert","key":"a","before":null,"after":"`
        + long
        + "\"}]}\n"
  })
}

test "the log is kept until the decoder is past it, and no longer" with scenarios {
  with_store(() => {
    _ = output("run db", churn(0, 12))
    expect has_segment(0) and has_segment(11)

    expect output("decode db") == "decoded through 12\n"
    expect not has_segment(0) and not has_segment(8)
    _ = output("run db", churn(12, 24))
    expect has_segment(12) and output("decode db") == "decoded through 24\n"
    expect not has_segment(12)
    expect output("feed db").lines().size == 24 and output("scan db") == "a {"3".repeat(250)}\n"
  })
}

test "the log is kept while the store needs it, however far the decoder is" with scenarios {
  with_store(() => {
    first_pages = contents_of("db/store/pages")
    _ = output("run db", churn(0, 12))
    write_file("db/store/pages", first_pages)
    expect output("decode db") == "decoded through 12\n"
    expect has_segment(0) and output("scan db") == "a {"1".repeat(250)}\n"
  })
}

test "a reader isn't upset by a checkpoint that discards log" with scenarios {
  with_store(() => {
    _ = output("run db", churn(0, 1))
    first_pages = contents_of("db/store/pages")
    _ = output("run db", churn(1, 6))
    write_file("db/store/pages", first_pages)
    _ = output("decode db")
    check_concurrent("scan db", "run db", reads: ["scan db"], second_input: churn(6, 7))
  })
}

test "mirror keeps a plain copy, and refuses one that it didn't write" with scenarios {
  with_store(() => {
    _ = output("run db", "put a 1\nput b {long}\n")
    _ = output("decode db")
    expect output("mirror db copy") == "copied through 2\n"
    _ = output("run db", "delete a\nput b 2\n")
    _ = output("decode db")
    for _ in 0..2 { expect output("mirror db copy") == "copied through 4\n" }
    expect read_file("copy") == "through 4\nb 2\n"

    for other in ["through 2\na edited\n", "through 9\n", "my notes\n"] {
      write_file("copy", other)
      expect run_command("mirror db copy").exit_code == 1 and read_file("copy") == other
    }
  })
}

test "a following decoder keeps up with the writer, and status shows it" with scenarios {
  with_store(() => {
    _ = output("run db", "put a 1\nput b 2\n")
    expect output("status db")
      == "committed through 2\ndecoded through 0\nrows 2\npages 1\nlog segments 1\n"

    follower = start_command("decode db --follow")
    writer = start_command("run db")
    for round in 3..9 {
      writer.type_text(churn(round, round + 1))
      expect becomes_true(1s, () => follower.stdout().ends_with("decoded through {round}\n"))
    }

    follower.signal(:kill)
    expect output("status db").starts_with("committed through 8\ndecoded through 8\n")
    expect output("feed db").lines().size == 8 and not has_segment(0)
  })
}

// A batch is what the decoder and every reader of the feed have to hold in memory at once.
test "small edits to a long row don't pile up in one batch of the feed" with scenarios {
  with_store(() => {
    _ = output("run db", List.filled_by(20, n => "put a {long}{n % 10}\n").join(""))
    expect output("decode db") == "decoded through 20\n" and output("feed db").lines().size == 20

    // That's a segment's size, and one more transaction with its two values.
    largest = 256 + 2 * long.size + 64
    feed = contents_of("db/decoder/feed")
    var at = 0
    while at < feed.size {
      batch_size = Int(feed.load_le64(at + 12))
      expect batch_size <= largest
      at += frames.header_size + batch_size
    }
  })
}

test "mirror refuses a copy that has work which the store lost when it was restored"
    with scenarios {
  with_store(() => {
    _ = output("run db", "put a 1\n")
    _ = output("decode db")
    backup = back_up()
    _ = output("run db", "put lost 1\n")
    _ = output("decode db")
    _ = output("mirror db copy")

    restore(backup)
    expect output("run db", "put b 1\nput c 1\n") == "committed 2\ncommitted 3\n"
    _ = output("decode db")
    expect run_command("mirror db copy").exit_code == 1
    expect read_file("copy") == "through 2\na 1\nlost 1\n"
  })
}

// Its rows span pages, and differ only in their last byte.
fn with_long_addresses(scene: fn(Text)) {
  with_tool(() => {
    _ = output("init db --page-size 64")
    ann = "Ann,41000," + "12 Long Lane;".repeat(9)
    script = "# opening balances\r\nput m1 {ann}A\r\n\nput m2 Bo \"Zoë\" \\ 38000\n"
      + "begin\ndelete m1\nput m9 gone\nrollback\n"
      + "begin\nput m1 short\nput m1 {ann}A\nput m3 brief\ndelete m3\ncommit\n"
      + "put m1 {ann}B\ndelete nobody\ntidy\n"
    expect output("run db", script)
      == "committed 1\ncommitted 2\nrolled back\ncommitted 3\ncommitted 4\ncommitted 5\ncommitted 6\n"
    expect output("scan db") == "m1 {ann}B\nm2 Bo \"Zoë\" \\ 38000\n"
    expect output("decode db") == "decoded through 6\n"
    scene(ann)
  })
}

test "work that changes no row takes a number, but has no line and doesn't move a copy"
    with scenarios {
  with_long_addresses(ann => {
    expect output("feed db --after 1 --marks").lines() == [
      `{"transaction":2,"changes":[{"op":"insert","key":"m2","before":null,`
        + `"after":"Bo \"Zoë\" \\ 38000"}],"mark":"6600e14e3180b66b"}`,
      `{"transaction":4,"changes":[{"op":"update","key":"m1",`
        + "\"before\":\"{ann}A\",\"after\":\"{ann}B\"}],\"mark\":\"7048e568b630d9e4\"}",
    ]
    expect output("mirror db members.txt --ack valuation") == "copied through 4\n"
  })
}

test "a number beyond the feed is refused, in words that suit the command" with scenarios {
  with_long_addresses(_ => {
    write_file("copy", "through 7\n")
    for (command, problem) in [
      ("feed db --after 7", "can't resume after transaction 7"),
      ("feed db --after 7 --marks", "can't resume after transaction 7"),
      ("mirror db copy", "can't resume after transaction 7"),
      ("snapshot db --as-of 7", "transaction 7 isn't decoded yet"),
      ("trim db 7", "transaction 7 isn't decoded yet"),
    ] {
      expect run_command(command) == CommandResult {
        exit_code: 1,
        stderr: "rowfeed: {problem}, since the feed only reaches 6\n",
      }
    }
  })
}
