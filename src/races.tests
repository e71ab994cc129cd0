// One command is held up at each of its file operations in turn, while others overtake it.
import server/scenarios { becomes_true, read_file, remove_file, start_command }
import ./pauses { at_each_file_operation }
import ./scene { churn, output, with_store }

with scenarios

const most_operations = 200

// While `command` is held up, `work` is done and the same command is started again. Returns what
// that second run printed.
fn run_again_meanwhile(command: Str, work: concurrent fn()) -> Text {
  (_, overtaker) = at_each_file_operation(
    most_operations,
    () => output(command),
    _ => {
      work()
      second = start_command(command)

      // It may have to wait its turn.
      _ = becomes_true(300ms, () => not second.stdout().is_empty())
      second
    },
  )

  second = overtaker else {
    work()
    return output(command)
  }

  expect second.wait_for_exit(5s) == 0
  second.stdout()
}

test "a slow mirror never saves over a newer copy" {
  with_store(() => {
    _ = output("run db", "put a 1\n")
    _ = output("decode db")
    printed = run_again_meanwhile("mirror db copy", () => {
      _ = output("run db", "put a 2\n")
      _ = output("decode db")
    })

    expect printed == "copied through 2\n" and read_file("copy") == "through 2\na 2\n"
  })
}

test "a slow decoder never moves the bookmark back" {
  with_store(() => {
    _ = output("run db", churn(0, 1))
    printed = run_again_meanwhile("decode db", () => { _ = output("run db", "put b 2\n") })
    expect printed == "decoded through 2\n" and output("feed db").lines().size == 2
  })
}

test "a slow decoder that saves a segment again loses none of a writer's commits" {
  with_store(() => {
    _ = output("run db", "put a 1\n")
    remove_file("db/store/last_commit")  // So that nothing vouches for that record.
    printed = run_again_meanwhile("decode db", () => { _ = output("run db", "put b 2\n") })
    expect printed == "decoded through 2\n" and output("scan db") == "a 1\nb 2\n"
  })
}

test "a slow reader doesn't take a log that has grown for one that's damaged" {
  with_store(() => {
    _ = output("run db", "put a 1\n")
    (status, _) = at_each_file_operation(
      most_operations,
      () => output("status db"),
      _ => {
        _ = output("run db", "put a 2\n")
        output("decode db")
      },
    )

    expect [(1, 0), (2, 0), (2, 2)].any(((committed, decoded)) => {
      status.starts_with("committed through {committed}\ndecoded through {decoded}\n")
    })
  })
}
