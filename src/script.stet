// The statements that `run` reads, one on each line.
import io
import ./store { Operation, Writer, has_logged }

type Statement = begin | commit | rollback | work(Operation)

pub table Problem | message: Str {
  not_utf8        | "the line isn't UTF-8"
  unknown         | "expected begin, commit, rollback, put KEY VALUE, delete KEY, move KEY or tidy"
  no_newline      | "the line has no newline, so it may have been cut short, and wasn't carried out"
  already_open    | "a transaction is already open"
  none_open       | "no transaction is open"
  never_finished  | "the input ended inside a transaction, so it wasn't committed"
}

pub data Mistake { line_number: Int, problem: Problem }

// A line without its ending. Only the last one can lack a newline.
data Line { contents: List<u8>, has_newline: Bool }

const byte_order_mark = "\u{feff}"

// The reader's own `read_line` doesn't say whether it found a newline.
fn read_line(edit input: io.Reader) -> Line? {
  start = input.position()
  var contents = try input.read_until('\n')
  has_newline = input.position() > start + contents.size
  if has_newline and contents.ends_with("\r") { _ = contents.pop() }
  if start == 0 and contents.starts_with(byte_order_mark) {
    contents.remove_range(0, byte_order_mark.size)
  }

  Line { contents, has_newline }
}

// The start of one of these statements can pass for another, as `delete m1` does for `delete m12`.
fn needs_newline(contents: [u8]) -> Bool {
  ["put", "delete", "move"].any(word => contents.cut(' ').0 == word.bytes)
}

fn is_key(word: Str) -> Bool { not word.is_empty() and not word.has(' ') }

fn parse(line: Str) -> Statement? {
  match line.cut(' ') {
    ("begin", none) => :begin
    ("commit", none) => :commit
    ("rollback", none) => :rollback
    ("tidy", none) => :work(:tidy)
    ("delete", some(key)) if is_key(key) => :work(:delete(key))
    ("move", some(key)) if is_key(key) => :work(:relocate(key))
    ("put", some(rest)) if rest.cut(' ') is (key, some(value)) and is_key(key) =>
      :work(:put(key, value))
    else => none
  }
}

// Runs statements until the input ends, or one of them is wrong. A transaction that's open then is
// left without a commit, and the next writer rolls it back.
pub fn run(edit writer: Writer, take input: io.Reader) {
  var is_open = false, line_number = 0
  while read_line(edit input) is some(line) {
    line_number += 1
    run_line(edit writer, edit is_open, line) catch Problem(problem) {
      fail Mistake { line_number, problem }
    }

    writer.checkpoint_if_due()
  }

  if is_open { fail Mistake { line_number, problem: :never_finished } }
}

fn run_line(edit writer: Writer, edit is_open: Bool, line: Line) {
  // Nothing is reported as committed until the store says that it is, and has logged that commit.
  claim before report_commit(transaction) {
    last Writer.commit returned transaction and has_logged(:commit(transaction))
  }

  // It only commits when it's told to, or for work that's outside a transaction.
  claim before Writer.commit(_) {
    last parse returned some(statement)
      and if old is_open { statement is :commit } else { statement is :work(_) }
  }

  // A line that may have been cut short never touches a row.
  claim before Writer.perform(_, operation) { line.has_newline or operation is :tidy }

  // And a transaction stays open from its `begin` until it's been committed or rolled back.
  claim if succeeds {
    is_open
      == (parse returned some(:begin)
        or (old is_open and Writer.commit never called and Writer.rollback never called))
  }

  // This comes first, since the cut may be inside a character.
  if not line.has_newline and needs_newline(line.contents) {
    fail if is_open { Problem.never_finished } else { Problem.no_newline }
  }

  text = line.contents.utf8() else fail Problem.not_utf8
  if text.is_blank() or text.starts_with("#") { return }
  match parse(text) else fail Problem.unknown {
    :begin if is_open => fail Problem.already_open
    :commit | :rollback if not is_open => fail Problem.none_open
    :begin => is_open = true
    :commit => {
      is_open = false
      report_commit(writer.commit())
    }
    :rollback => {
      is_open = false
      writer.rollback()
      io.write_stdout("rolled back\n")
    }
    :work(operation) => {
      writer.perform(operation)
      if not is_open { report_commit(writer.commit()) }
    }
  }
}

fn report_commit(transaction: Size) {
  claim before io.write_stdout(line) { line == "committed {transaction}\n".bytes }

  io.write_stdout("committed {transaction}\n")
}

test parse {
  "put k two  words " => :work(:put("k", "two  words "))
  "put k "            => :work(:put("k", ""))
  "put k"             => none
  "put  v"            => none
  "delete k"          => :work(:delete("k"))
  "delete k v"        => none
  "move "             => none
  "commit now"        => none
}
