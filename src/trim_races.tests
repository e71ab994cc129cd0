// Trims among kills, power cuts, failing disks and other commands.
import sim
import server/scenarios {
  CommandResult, becomes_true, check_all_or_nothing, check_concurrent, power_loss, read_file,
  run_command, start_command,
}
import ./pauses { at_each_file_operation }
import ./scene { ack, back_up, mark_at, output, with_store }

with scenarios

const most_operations = 200

// Transaction n inserts the row "n". The feed has two batches, of 1 to 3 and of 4 and 5, and
// transaction 6 isn't decoded yet.
fn with_feed(scene: fn()) {
  with_store(() => {
    for script in ["put 1 x\nput 2 x\nput 3 x\n", "put 4 x\nput 5 x\n"] {
      _ = output("run db", script)
      _ = output("decode db")
    }

    _ = output("run db", "put 6 x\n")
    scene()
  })
}

fn lines(after: Int, through: Int) -> Text {
  List
    .filled_by(through - after, index => {
      change =
        "\{\"op\":\"insert\",\"key\":\"{after + index + 1}\",\"before\":null,\"after\":\"x\"}"
      "\{\"transaction\":{after + index + 1},\"changes\":[{change}]}\n"
    })
    .join("")
}

// Holds `command` up at one of its file operations, or else does `work` after it.
fn overtake(command: Str, work: concurrent fn(Int?)) -> CommandResult {
  (finished, was_reached) = at_each_file_operation(
    most_operations,
    () => run_command(command),
    caller => {
      work(caller)
      true
    },
  )

  if was_reached is none { work(none) }
  finished
}

fn kill_partway(command: Str) {
  _ = overtake(command, caller => if caller is some(id) { sim.kill(id) })
}

test "whatever fails, a trim happens wholly or not at all" {
  with_feed(() => {
    if each(true, false) { _ = output("trim db 1") }
    check_all_or_nothing("trim db {each(2, 5)}", reads: [
      "consumers db",
      "feed db --after 2 --marks",
      "snapshot db",
    ])
  })
}

test "whatever befalls a trim and a decoder, each line that's left is in the feed once" {
  with_feed(() => {
    simulate(() => {
      _ = run_command("trim db 2")
      _ = run_command("decode db")
    })

    power_loss()
    expect output("decode db") == "decoded through 6\n"
      and output("feed db --after 2") == lines(2, 6)
  })
}

test "wherever a trim is killed, what's decoded next survives a power cut, and no draft stays" {
  with_feed(() => {
    kill_partway("trim db 2")
    _ = output("decode db")
    power_loss()
    expect output("feed db --after 2") == lines(2, 6)

    _ = output("trim db 0")
    expect not back_up().any(file => file.0.contains("draft"))
  })
}

test "wherever an ack is killed, a trim and a power cut never leave its consumer behind" {
  with_feed(() => {
    ack("a", 1)
    kill_partway("ack db a 4 {mark_at(4)}")
    _ = output("trim db 5")
    power_loss()
    expect output("consumers db") is "trimmed through 1\na at 1\n" | "trimmed through 4\na at 4\n"
  })
}

test "a slow trim loses nothing that's decoded meanwhile, nor a slow decoder anything to a trim" {
  (slow, quick) =
    each(("trim db 2", "decode db"), ("decode db", "trim db 2"), ("decode db", "trim db 5"))
  with_feed(() => {
    expect overtake(slow, _ => { _ = output(quick) }).exit_code == 0
    power_loss()
    after = if quick == "trim db 5" { 5 } else { 2 }
    expect output("feed db --after {after}") == lines(after, 6)
  })
}

test "an ack and a trim take turns, as do two trims" {
  with_feed(() => {
    other = each("ack db a 1 {mark_at(1)}", "trim db 2")
    reads: List<Text> = ["consumers db", "feed db --after 1", "feed db --after 4"]
    if each(true, false) {
      check_concurrent("trim db 4", other, reads: reads)
    } else {
      check_concurrent(other, "trim db 4", reads: reads)
    }
  })
}

test "a reader that a decoder and a trim overtake finishes its answer, or is told" {
  command = each("feed db", "feed db --after 2 --marks", "snapshot db --as-of 1")
  with_feed(() => {
    whole = output(command)
    finished = overtake(command, _ => {
      _ = output("decode db")
      expect output("trim db 6") == "trimmed through 6\n"
    })

    expect (finished.exit_code == 0 and finished.stdout == whole)
      or (finished.exit_code == 1
        and finished.stdout == ""
        and finished.stderr.contains("trimmed through 6,"))
  })
}

test "a new consumer gets a whole table, wherever a decoder and a trim overtake it" {
  is_mirror = each(true, false)
  with_feed(() => {
    _ = output("trim db 1")
    finished = overtake(if is_mirror { "mirror db copy" } else { "snapshot db" }, _ => {
      _ = output("decode db")
      _ = output("trim db 6")
    })

    printed = if is_mirror { read_file("copy") else "" } else { finished.stdout }
    through = if printed.starts_with("through 5") { 5 } else { 6 }
    expect finished.exit_code == 0 and printed.starts_with("through {through}")
    expect printed.cut('\n').1 == List.filled_by(through, n => "{n + 1} x\n").join("")
  })
}

test "none of it waits for a writer or a following decoder to stop" {
  with_feed(() => {
    follower = start_command("decode db --follow")
    writer = start_command("run db")
    for number in 7..=9 {
      writer.type_text("put {number} x\n")
      expect becomes_true(1s, () => follower.stdout().ends_with("decoded through {number}\n"))
      ack("a", number - 1)
      expect output("trim db {number}")
        == "trimmed through {number - 1}\nheld by a at {number - 1}\n"
      expect output("feed db --after {number - 1}") == lines(number - 1, number)
      expect output("mirror db copy --ack m") == "copied through {number}\n"
      expect output("forget db m") == "forgot m\n"
    }
  })
}
