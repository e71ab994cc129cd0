// Helpers for the tests that run the real main on a simulated machine.
import file_details
import server/scenarios { main_host, read_file_bytes, remove_file, run_command, write_file }
import ./main

pub fn with_tool(scene: fn()) { scenarios.run(main.main, autostart: false, scene) }

// Pages and segments are tiny, so that a few rows span pages and a few commits span segments.
pub fn with_store(scene: fn()) {
  with_tool(() => {
    _ = output("init db --page-size 64 --segment-size 256")
    scene()
  })
}

// Runs a command that has to succeed, and returns what it printed.
pub fn output(command: Str, input: Str = "") -> Text {
  finished = run_command(command, input: input)
  expect finished.exit_code == 0 and finished.stderr == ""
  finished.stdout
}

pub fn contents_of(path: Str) -> List<u8> {
  read_file_bytes(path) else panic("the store has that file")
}

// The mark at the end of a line of the feed, or of the last of several.
pub fn mark_on(line: Str) -> Text { line.trim_end().trim_suffix("\"}").last_bytes(16) }

// The mark of the table as of that transaction.
pub fn mark_at(number: Int) -> Text {
  output("snapshot db --as-of {number}").cut('\n').0.last_bytes(16)
}

pub fn ack(name: Str, number: Int) {
  expect output("ack db {name} {number} {mark_at(number)}") == "{name} at {number}\n"
}

pub fn expect_trimmed(command: Str, through: Int) {
  finished = run_command(command)
  expect finished.exit_code == 1 and finished.stdout == ""
  expect finished.stderr.contains("trimmed through {through},")
}

pub const long = "0123456789".repeat(15)

pub fn has_segment(number: Int) -> Bool {
  read_file_bytes("db/log/{number.zero_pad(10)}") is not none
}

// Each of these transactions fills a segment, and leaves the table as small as it was.
pub fn churn(from: Int, to: Int) -> Text {
  List.filled_by(to - from, n => "put a {"{(from + n) % 10}".repeat(250)}\n").join("")
}

pub fn link(target: Path, name: Path) {
  main_host().run_function(() => file_details.make_symlink(target, name))
}

// Every file in the store's folder.
pub type Backup = List<(Text, List<u8>)>

pub fn back_up() -> Backup {
  main_host().edit_disk(
    disk => disk.files
      .map((path, contents) => (path, contents))
      .filter(file => file.0.starts_with("db/"))
  )
}

pub fn restore(backup: Backup) {
  for (path, _) in back_up() { remove_file(path) }
  for (path, contents) in backup { write_file(path, contents) }
}
