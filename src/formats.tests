// Stores that earlier builds wrote have to go on working.
import server/scenarios { read_file, run_command, write_file }
import ./scene { churn, output, with_tool }

// It has been decoded through transaction 4 of 5, and its first segment has been discarded.
const first_store = embed "../test/samples/first-store/"

test "a store that the first build wrote can be read, added to and copied" with scenarios {
  with_tool(() => {
    for (name, contents) in first_store { write_file("db/{name}", contents) }
    bo = "bo {"x".repeat(60)}\n"
    expect output("scan db") == "ann 2\n{bo}cy 3\n"
    expect output("mirror db copy") == "copied through 4\n"
    expect read_file("copy") == "through 4\nann 2\n{bo}"
    write_file("cut", "through 4\nann 2\n")
    expect run_command("mirror db cut").exit_code == 1

    // That's enough log for both page files to be saved again.
    _ = output("run db", churn(0, 6) + "delete a\ndelete ann\n")
    expect output("decode db") == "decoded through 13\n"
    expect output("feed db").lines().size == 12
    expect output("mirror db copy") == "copied through 13\n"
    expect output("scan db") == "{bo}cy 3\n" and read_file("copy") == "through 13\n{bo}cy 3\n"
  })
}
