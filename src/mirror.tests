import server/scenarios { read_file, run_command, write_file }
import ./scene { output, with_store }

// What a file may say of one row.
type Held = missing | one | two

fn line(key: Str, held: Held) -> Text {
  match held {
    :missing => ""
    :one => "{key} 1\n"
    :two => "{key} 2\n"
  }
}

test "whatever a copy holds, it ends up as exactly the table, or is refused and left alone"
    with scenarios {
  rows = line("a", each(Held.all)) + line("b", each(Held.all)) + line("c", each(Held.all))
  through = each(0..=3)
  with_store(() => {
    _ = output("run db", "put a 1\nput b 1\nput b 2\n")
    _ = output("decode db")
    tables: List<Text> = ["", "a 1\n", "a 1\nb 1\n", "a 1\nb 2\n"]

    had = "through {through}\n{rows}"
    write_file("copy", had)
    exit_code = run_command("mirror db copy").exit_code
    if rows == tables[through] {
      expect exit_code == 0 and read_file("copy") == "through 3\n{tables[3]}"
    } else {
      expect exit_code == 1 and read_file("copy") == had
    }
  })
}
