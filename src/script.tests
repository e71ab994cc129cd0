import server/scenarios { run_command }
import ./scene { output, with_store }

with scenarios

// A line of a script, what it prints, and the committed table once it's been carried out.
data Step { line: Text, prints: Text = "", rows: Text }

// Each key and value starts like another, so that most parts of a line are statements too.
const steps = [
  Step { line: "put m é1", prints: "committed 1\n", rows: "m é1\n" },
  Step { line: "put mm 2", prints: "committed 2\n", rows: "m é1\nmm 2\n" },
  Step { line: "move mm", prints: "committed 3\n", rows: "m é1\nmm 2\n" },
  Step { line: "delete mm", prints: "committed 4\n", rows: "m é1\n" },
  Step { line: "# put", rows: "m é1\n" },
  Step { line: "begin", rows: "m é1\n" },
  Step { line: "put m 34", rows: "m é1\n" },
  Step { line: "commit", prints: "committed 5\n", rows: "m 34\n" },
  Step { line: "begin", rows: "m 34\n" },
  Step { line: "delete m", rows: "m 34\n" },
  Step { line: "rollback", prints: "rolled back\n", rows: "m 34\n" },
  Step { line: "tidy", prints: "committed 6\n", rows: "m 34\n" },
]

test "wherever a script is cut, just its whole statements are carried out" {
  newline = each("\n", "\r\n")
  script = steps.map(step => step.line + newline).join("")
  input = script.bytes[..each(0..=script.size)]
  last_line = input.split('\n').last() else panic("there's always one part")

  // A statement that's one word is whole without its newline.
  whole_lines = input.count(byte => byte == '\n')
  is_whole_word = steps.any(step => step.line.bytes == last_line and not step.line.has(' '))
  done = steps[..whole_lines + if is_whole_word { 1 } else { 0 }]
  is_open = done.count(step => step.line == "begin")
    > done.count(step => step.line == "commit" or step.line == "rollback")

  with_store(() => {
    finished = run_command("run db", input: input)
    expect output("scan db") == (done.last()?.rows else "")
    expect finished.stdout == done.map(step => step.prints).join("")

    is_harmless = last_line.is_empty() or last_line.starts_with("#") or is_whole_word
    expect finished.exit_code == if is_harmless and not is_open { 0 } else { 1 }
    if ["put", "delete", "move"].any(word => last_line.starts_with(word)) {
      problem = if is_open { "the input ended inside a transaction" } else { "newline" }
      expect finished.stderr.contains("line {whole_lines + 1}:")
        and finished.stderr.contains(problem)
    }
  })
}

test "a byte-order mark isn't part of the first line, and isn't taken for its newline" {
  with_store(() => {
    expect run_command("run db", input: "\u{feff}put a 1").stderr.contains("newline")
    expect output("run db", "\u{feff}put a 1\r\r\n") == "committed 1\n"
    expect output("scan db") == "a 1\r\n"
    expect run_command("run db", input: "\n\u{feff}put a 2\n").stderr.contains("line 2: expected")
  })
}
