// Stores that earlier builds wrote have to go on working.
import server/scenarios {
  check_all_or_nothing, check_concurrent, read_file, remove_file, run_command, write_file,
}
import ./scene {
  ack, back_up, churn, contents_of, expect_trimmed, mark_at, mark_on, output, with_tool,
}

// It has been decoded through transaction 4 of 5, and its first segment has been discarded.
const first_store = embed "../test/samples/first-store/"

fn with_first_store(scene: fn()) {
  with_tool(() => {
    for (name, contents) in first_store { write_file("db/{name}", contents) }
    scene()
  })
}

test "a store that the first build wrote can be read, added to and copied" with scenarios {
  with_first_store(() => {
    bo = "bo {"x".repeat(60)}\n"
    expect output("scan db") == "ann 2\n{bo}cy 3\n"
    expect output("mirror db copy") == "copied through 4\n"
    expect read_file("copy") == "through 4\nann 2\n{bo}"
    write_file("cut", "through 4\nann 2\n")
    expect run_command("mirror db cut").exit_code == 1

    // That's enough log for both page files to be saved again.
    _ = output("run db", churn(0, 6) + "delete a\ndelete ann\n")
    expect output("decode db") == "decoded through 13\n"
    expect output("feed db").lines().size == 12
    expect output("mirror db copy") == "copied through 13\n"
    expect output("scan db") == "{bo}cy 3\n" and read_file("copy") == "through 13\n{bo}cy 3\n"
  })
}

test "it has marks for all its transactions, the same as a new store's with those rows"
    with scenarios {
  with_first_store(() => {
    marked = output("feed db --marks")
    expect marked.lines().size == 3
    mark = mark_on(marked)

    _ = output("init new")
    _ = output("run new", "put bo {"x".repeat(60)}\nput ann 2\n")
    _ = output("decode new")
    expect mark_on(output("feed new --marks")) == mark
    expect output("feed db --after 4 --mark {mark}") == ""
    expect run_command("feed db --after 1 --mark {mark}").exit_code == 1

    // From here on, the bookmark has the table's digest.
    expect output("decode db") == "decoded through 5\n"
    resumed = output("feed db --after 4 --mark {mark}")
    expect resumed.lines().size == 1 and output("feed db --marks") == marked + resumed
  })
}

test "it gets a record of consumers at its first ack, and from then on misses it" with scenarios {
  with_first_store(() => {
    files = back_up()
    expect output("consumers db") == "trimmed through 0\n"
    expect run_command("ack db a 4 {mark_at(1)}").exit_code == 1 and back_up() == files

    ack("a", 4)
    expect output("consumers db") == "trimmed through 0\na at 4\n"
    remove_file("db/decoder/consumers/record")
    expect run_command("consumers db").exit_code == 4
  })
}

test "that first ack is whole, whatever fails and whoever else is first" with scenarios {
  with_first_store(() => {
    first = "ack db a 4 {mark_at(4)}"
    if each(true, false) {
      check_all_or_nothing(first, reads: ["consumers db"])
    } else {
      check_concurrent(first, "ack db b 1 {mark_at(1)}", reads: ["consumers db"])
    }
  })
}

// Its bookmark has no digest, so the marks have to come from what the trim left.
test "it can be trimmed, and keeps its marks before and after the next commit is decoded"
    with scenarios {
  number = each(1, 2, 4)
  with_first_store(() => {
    readers: List<Text> = [
      "feed db --after {number} --marks",
      "snapshot db --as-of {number}",
      "snapshot db",
    ]
    printed = readers.map(command => output(command))
    expect output("trim db {number}") == "trimmed through {number}\n"
    expect readers.map(command => output(command)) == printed
    expect_trimmed("feed db", number)
    expect output("mirror db copy") == "copied through 4\n"

    expect output("decode db") == "decoded through 5\n"
    expect output(readers[0]).starts_with(printed[0]) and output(readers[1]) == printed[1]
    expect output("snapshot db").cut('\n').1 == output("scan db")
  })
}

// It has every kind of file, with a trimmed feed. Transaction 8 is only in its log.
const trimmed_store = embed "../test/samples/trimmed-store/"

test "a store that an earlier build trimmed keeps its consumers, marks and last commit"
    with scenarios {
  with_tool(() => {
    for (name, contents) in trimmed_store { write_file("db/{name}", contents) }
    expect output("scan db") == "a 4\nc 6\nd 7\n"
    expect output("consumers db") == "trimmed through 5\npayroll at 5\n"
    expect output("snapshot db --as-of 5") == "through 5 mark 54ab424d81e10dde\na 4\nb 5\nc 3\n"
    expect output("feed db --after 5 --mark 54ab424d81e10dde").ends_with("db91d1edd5d9f9bd\"}\n")

    // Only the note of the last commit tells this from a log that a crash tore.
    segment = contents_of("db/log/0000000002")
    write_file("db/log/0000000002", segment[..segment.size - 1])
    expect run_command("scan db").exit_code == 4
  })
}
