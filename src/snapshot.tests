import server/scenarios { becomes_true, run_command, start_command, write_file }
import ./scene { churn, contents_of, output, with_store }

with scenarios

test "a snapshot is the table as of any decoded transaction, with its mark" {
  with_store(() => {
    expect output("snapshot db") == "through 0 mark 0000000000000000\n"
    _ = output("run db", "put b 2\nput a 1\nmove b\ndelete a\nput b 3\n")
    _ = output("decode db")
    _ = output("run db", "put undecoded 1\n")

    tables: List<Text> = ["", "b 2\n", "a 1\nb 2\n", "a 1\nb 2\n", "b 2\n", "b 3\n"]
    for number, rows in tables {
      (header, rest) = output("snapshot db --as-of {number}").cut('\n')
      mark = header.strip_prefix("through {number} mark ") else panic("it has that header")
      expect rest == rows
      expect output("feed db --after {number} --mark {mark}")
        == output("feed db --after {number} --marks")
    }

    expect output("snapshot db") == output("snapshot db --as-of 5")
    later = run_command("snapshot db --as-of 6")
    expect later.exit_code == 1 and later.stdout == "" and later.stderr.contains("only reaches 5")
  })
}

test "a snapshot doesn't wait for a writer or a decoder, and shows no open work" {
  with_store(() => {
    follower = start_command("decode db --follow")
    writer = start_command("run db")
    writer.type_text(churn(0, 6) + "begin\n" + churn(6, 8))
    expect becomes_true(1s, () => follower.stdout().ends_with("decoded through 6\n"))
    expect output("snapshot db").cut('\n').1 == "a {"5".repeat(250)}\n"
    expect output("snapshot db --as-of 1").cut('\n').1 == "a {"0".repeat(250)}\n"
  })
}

test "a snapshot reports a bookmark that's been put back behind the decoder's page file" {
  with_store(() => {
    _ = output("run db", churn(0, 1))
    _ = output("decode db")
    earlier = contents_of("db/decoder/bookmark")
    _ = output("run db", churn(1, 6))
    _ = output("decode db")

    write_file("db/decoder/bookmark", earlier)
    finished = run_command("snapshot db")
    expect finished.exit_code == 4 and finished.stdout == ""
  })
}
