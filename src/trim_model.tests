// Named consumers, trims and snapshots against a plain model, and a twin that's never trimmed.
import server/scenarios { power_loss, read_file, remove_file, run_command }
import ./feed_lines { as_scanned }
import ./scene { expect_trimmed, mark_on, output, with_store }
import ./two_rows { Held, set_rows }

with scenarios

type Who = a | b

// It counts back from one past the last transaction that's decoded.
type Back = Int where 0 <= it <= 5

type Step =
  | commit(a: Held, b: Held)
  | decode
  | ack(Who, Back)
  | forget(Who)
  | trim(Back)
  | cut_power

type Commits = List<(Held, Held)> where it.size <= 5
type Steps = List<Step> where it.size <= 10

data Model {
  tables: List<Text> = [""],  // as `scan` prints them, as of each transaction from 0 on
  decoded: Int = 0,
  trimmed: Int = 0,
  consumers: Map<Text, Int> = Map(),
}

fn Model.lines(self) -> List<Int> {
  List.filled_by(@decoded, n => n + 1).filter(n => @tables[n] != @tables[n - 1])
}

fn Model.number(self, back: Back) -> Int { max(@decoded + 1 - back, 0) }

// It comes from the twin's feed, and so owes nothing to a snapshot.
fn Model.mark(self, number: Int) -> Text {
  count = @lines().count(line => line <= number)
  if count == 0 { return "0000000000000000" }
  mark_on(output("feed twin --marks").lines()[count - 1])
}

fn Model.commit(edit self, a: Held, b: Held) {
  (script, rows) = set_rows(a, b)
  for store in ["db", "twin"] { _ = output("run {store}", script) }
  @tables.push(as_scanned(rows))
}

fn Model.decode(edit self) {
  @decoded = @tables.size - 1
  for store in ["db", "twin"] {
    expect output("decode {store}") == "decoded through {@decoded}\n"
  }
}

fn Model.ack(edit self, name: Str, number: Int) {
  mark = @mark(number)
  finished = run_command("ack db {name} {number} {mark}")
  if @trimmed <= number <= @decoded {
    expect finished.exit_code == 0 and finished.stdout == "{name} at {number}\n"
    @consumers[name] = number
  } else {
    expect finished.exit_code == 1
    expect finished == run_command("feed db --after {number} --mark {mark}")
  }
}

fn Model.trim(edit self, number: Int) {
  finished = run_command("trim db {number}")
  if number > @decoded {
    expect finished.exit_code == 1 and finished.stdout == ""
    return
  }

  asked = @lines().filter(line => line <= number)
  for line in asked {
    if @consumers.all((_, at) => line <= at) { @trimmed = max(@trimmed, line) }
  }

  var expected = "trimmed through {@trimmed}\n"
  for name in @consumers.keys().sorted() {
    at = @consumers[name]
    if asked.any(line => line > at) { expected.add("held by {name} at {at}\n") }
  }

  expect finished.exit_code == 0 and finished.stdout == expected
}

fn Model.check_readers(self) {
  positions = @consumers.keys().sorted().map(name => "{name} at {@consumers[name]}\n")
  expect output("consumers db") == "trimmed through {@trimmed}\n" + positions.join("")
  expect @consumers.all((_, at) => at >= @trimmed)

  for number in 0..=@decoded {
    mark = @mark(number)
    resumptions: List<Text> = ["--after {number}", "--after {number} --mark {mark}"]
    if number < @trimmed {
      for options in resumptions { expect_trimmed("feed db {options}", @trimmed) }
      expect_trimmed("snapshot db --as-of {number}", @trimmed)
      continue
    }

    for options in resumptions {
      expect output("feed db {options}") == output("feed twin {options}")
    }

    expect run_command("feed db --after {number} --mark 0123456789abcdef").exit_code == 1
    expect output("snapshot db --as-of {number}")
      == "through {number} mark {mark}\n{@tables[number]}"
  }

  through = @lines().last() else 0
  expect output("mirror db copy") == "copied through {through}\n"
  expect read_file("copy") == "through {through}\n{@tables[@decoded]}"
  remove_file("copy")
}

test "trims discard just what nobody needs, and change nothing else that a reader sees" (
  commits: Commits,
  steps: Steps,
) {
  set_time_limit(120s)
  with_store(() => {
    _ = output("init twin")
    var model = Model {}
    for (a, b) in commits { model.commit(a, b) }
    model.decode()

    for step in steps {
      match step {
        :commit(a, b) => model.commit(a, b)
        :decode => model.decode()
        :ack(who, back) => model.ack(who.name, model.number(back))
        :forget(who) => {
          was_known = model.consumers.swap_remove(who.name) is not none
          expect run_command("forget db {who.name}").exit_code == if was_known { 0 } else { 1 }
        }
        :trim(back) => {
          model.trim(model.number(back))
          model.check_readers()
        }
        :cut_power => power_loss()
      }
    }

    model.decode()
    model.check_readers()
  })
}
