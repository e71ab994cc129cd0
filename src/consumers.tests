// Consumers of the feed, who resume with the mark of the last line that they applied.
import server/scenarios { run_command, write_file }
import ./feed_lines { Line, Rows, apply_lines, marked_lines }
import ./scene { back_up, churn, contents_of, output, restore, with_store }
import ./two_rows { Held, set_rows }

with scenarios

fn expect_refused(after: Int, mark: Str) {
  finished = run_command("feed db --after {after} --mark {mark}")
  expect finished.exit_code == 1 and finished.stdout == "" and finished.stderr.contains("restored")
}

test "a consumer that has work which the store lost when it was restored is refused" {
  with_store(() => {
    _ = output("run db", "put a 1\n")
    backup = back_up()
    _ = output("run db", "put b 2\n")
    _ = output("decode db")
    [first, second] = marked_lines(output("feed db --marks")) else panic("there are two commits")
    expect marked_lines(output("feed db --after 1 --mark {first.mark}")) == [second]
    expect output("feed db --after 2 --mark {second.mark}") == ""

    // It's refused while the feed is short of its number, when it's just there, and beyond.
    restore(backup)
    for script in ["", "put c 3\n", "put d 4\n"] {
      _ = output("run db", script)
      _ = output("decode db")
      expect_refused(2, second.mark)
    }

    resumed = marked_lines(output("feed db --after 1 --mark {first.mark}"))
    expect resumed.map(line => line.changes[0].key) == ["c", "d"]
  })
}

// Consumers have saved marks, so these very digits have to stay, in any store that has these rows.
test "a mark is the last field of its line, and depends on the rows alone" {
  with_store(() => {
    _ = output("run db", "put a 1\nput b 2\nmove b\ndelete a\ndelete b\n")
    _ = output("decode db")
    marks: List<Text> = [
      "fdbaac19ed354597", "cfcdb7858e405901", "d2130b6ba10b136a", "0000000000000000",
    ]
    marked = output("feed db --marks").lines()
    expect marked.size == marks.size
    for index, plain in output("feed db").lines() {
      expect marked[index] == "{plain[..plain.size - 1]},\"mark\":\"{marks[index]}\"}"
    }

    for options in [
      "--after 2 --marks",
      "--after 3 --mark {marks[1]}",
      "--after 3 --marks --mark {marks[1]}",
    ] {
      expect output("feed db {options}").lines() == marked[2..]
    }

    // Without a number, the mark is for the empty table that the feed starts from.
    expect output("feed db --mark {marks[3]}").lines() == marked
    expect run_command("feed db --mark {marks[0]}").exit_code == 1

    // A mark that no table had is refused too, even when there's nothing new.
    for after in 0..=5 { expect_refused(after, "0123456789abcdef") }
  })
}

test "a mark that isn't 16 lowercase hexadecimal digits is a wrong command line" {
  mark = each(
    "",
    "0123456789abcde",
    "0123456789abcdef0",
    "0123456789abcdef01",
    "0123456789abcdeF",
    "0123456789abcdeg",
    "+123456789abcdef",
    "0x23456789abcdef",
  )
  with_store(() => {
    finished = run_command("feed db --after 0 --mark={mark}")
    expect finished.exit_code == 2 and finished.stdout == ""
  })
}

test "resuming near the end with a mark doesn't read the start of the feed" {
  with_store(() => {
    _ = output("run db", churn(0, 6))
    _ = output("decode db")
    lines = marked_lines(output("feed db --marks"))

    var feed = contents_of("db/decoder/feed")
    feed[..feed.size / 2].fill(0)
    write_file("db/decoder/feed", feed)
    expect run_command("feed db --marks").exit_code == 4
    expect marked_lines(output("feed db --after 5 --mark {lines[4].mark}")) == lines[5..]
    expect_refused(5, lines[5].mark)
  })
}

type Step = commit(a: Held, b: Held) | decode
type Steps = List<Step> where it.size <= 4

// The table as of each transaction, from 0 on.
type History = List<Rows>

fn take_steps(edit history: History, steps: [Step]) {
  for step in steps {
    :commit(a, b) = step else {
      _ = output("decode db")
      continue
    }

    (script, rows) = set_rows(a, b)
    expect output("run db", script) == "committed {history.size}\n"
    history.push(rows)
  }
}

// Notes the table that each printed mark stands for. No two marks share one, and no two tables do.
fn note_marks(edit seen: Map<Text, Rows>, history: History, lines: [Line]) {
  for line in lines {
    rows = history[line.transaction]
    for mark, marked in seen { expect (mark == line.mark) == (marked == rows) }
    seen[line.mark] = rows
  }
}

// A consumer that has any table seen so far resumes from any number, even one that's still to come.
fn check_consumers(edit seen: Map<Text, Rows>, history: History) {
  _ = output("decode db")
  note_marks(edit seen, history, marked_lines(output("feed db --marks")))
  for after in 0..=history.size {
    for mark, had in copy seen {
      if history.get(after) != had {
        expect_refused(after, mark)
        continue
      }

      lines = marked_lines(output("feed db --after {after} --mark {mark}"))
      note_marks(edit seen, history, lines)
      var rows = had
      apply_lines(edit rows, lines)
      expect rows == history.last()
    }
  }
}

test "a consumer is refused if its table isn't the store's as of its number, or else catches up" (
  kept: Steps,
  lost: Steps,
  redone: Steps,
) {
  with_store(() => {
    var history: History = [Rows()], seen = Map<Text, Rows>()
    take_steps(edit history, kept)
    backup = back_up()
    history_at_backup = history
    take_steps(edit history, lost)
    check_consumers(edit seen, history)

    restore(backup)
    history = copy history_at_backup
    take_steps(edit history, redone)
    check_consumers(edit seen, history)
  })
}
