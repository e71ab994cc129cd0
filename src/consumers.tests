// Consumers of the feed, who resume with the mark of the last line that they applied.
import json { Json }
import server/scenarios { run_command }
import ./scene { back_up, output, restore, with_store }

with scenarios

data Event { op: Text, key: Text, before: Text?, after: Text? }
data Line { transaction: Int, changes: List<Event>, mark: Text }
Line is Json

fn lines_of(printed: Str) -> List<Line> { printed.lines().map(line => json.decode<Line>(line)) }

fn expect_refused(after: Int, mark: Str) {
  finished = run_command("feed db --after {after} --mark {mark}")
  expect finished.exit_code == 1 and finished.stdout == "" and finished.stderr.contains("restored")
}

test "a consumer that has work which the store lost when it was restored is refused" {
  with_store(() => {
    _ = output("run db", "put a 1\n")
    backup = back_up()
    _ = output("run db", "put b 2\n")
    _ = output("decode db")
    [first, second] = lines_of(output("feed db --marks")) else panic("there are two commits")
    expect lines_of(output("feed db --after 1 --mark {first.mark}")) == [second]
    expect output("feed db --after 2 --mark {second.mark}") == ""

    // It's refused while the feed is short of its number, when it's just there, and beyond.
    restore(backup)
    for script in ["", "put c 3\n", "put d 4\n"] {
      _ = output("run db", script)
      _ = output("decode db")
      expect_refused(2, second.mark)
    }

    resumed = lines_of(output("feed db --after 1 --mark {first.mark}"))
    expect resumed.map(line => line.changes[0].key) == ["c", "d"]
  })
}
