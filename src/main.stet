// rowfeed: a small store that logs only byte changes to pages, and a decoder that turns that log
// back into row changes.
import cli
import error
import io
import system
import ./change { Mismatch }
import ./decoder
import ./feed { NotYetDecoded }
import ./frames { Damaged }
import ./layout { NotAStore, Settings }
import ./log { SegmentSize }
import ./mirror { NotACopy }
import ./page { PageSize }
import ./retention
import ./script { Mistake }
import ./store

// Log is only ever removed by the function that's proved to keep what's needed.
claim never uses io.remove except [retention.discard_old_log]

// Keeps a table of rows, and decodes its page log into a feed of row changes.
type Command =
  | init(store: cli.File, Init)              // make a store in a new or empty folder
  | run(store: cli.File)                     // run the statements on standard input
  | get(store: cli.File, key: Text)          // print a row's committed value
  | scan(store: cli.File)                    // print the committed table
  | decode(store: cli.File)                  // decode new transactions into the feed
  | feed(store: cli.File, Resume)            // print the feed, a line of JSON for each transaction
  | mirror(store: cli.File, file: cli.File)  // apply the feed to a plain copy of the table

data Init {
  page_size: PageSize = 4096,             // bytes in a page, from 64 to 32768
  segment_size: SegmentSize = 4_194_304,  // bytes of log in a file
}

data Resume {
  after: Size = 0,  // start after this transaction
}

Command is cli.Cli
Init is cli.Cli
Resume is cli.Cli

data NoSuchRow {}

fn perform(command: Command) {
  match command {
    :init(folder, sizes) => layout.create(folder.path(), Settings {
      page_size: sizes.page_size,
      segment_size: sizes.segment_size,
    })
    :run(folder) => {
      var writer = store.open(layout.open(folder.path()))
      script.run(edit writer, io.stdin())
    }
    :get(folder, key) => {
      value = store.committed_table(layout.open(folder.path())).get(key) else fail NoSuchRow {}
      io.write_stdout("{value}\n")
    }
    :scan(folder) => {
      rows = store.committed_table(layout.open(folder.path()))
      io.with_stdout(
        add => for key in rows.sorted_keys() {
          add("{key} {rows.get(key) else panic("a listed key has a row")}\n")
        }
      )
    }
    :decode(folder) => {
      var follower = decoder.open(layout.open(folder.path()))
      follower.catch_up()
      io.write_stdout("decoded through {follower.bookmark.transaction}\n")
    }
    :feed(folder, resume) => {
      source = layout.open(folder.path()).feed()
      io.with_stdout(add => source.read(resume.after, transaction => add("{transaction.json()}\n")))
    }
    :mirror(folder, file) => {
      through = mirror.update(layout.open(folder.path()), file.path())
      io.write_stdout("copied through {through}\n")
    }
  }
}

fn report(exit_code: u8, message: Str) -> u8 {
  io.report(exit_code, "rowfeed: {system.unquoted_line(message)}")
}

fn main() -> u8 {
  command = cli.read<Command>("rowfeed") catch e { return cli.report(e) }
  perform(command) catch failure {
    return match failure {
      Mistake(mistake) => report(1, "line {mistake.line_number}: {mistake.problem.message}")
      NoSuchRow(_) => report(1, "no row has that key")
      NotYetDecoded(gap) => report(
        1,
        "can't resume after transaction {gap.asked}, since the feed only reaches {gap.decoded}",
      )
      NotACopy(_) => report(1, "that file isn't a copy that `rowfeed mirror` made")
      Mismatch(row) => report(1, "the copy's row {row.key} isn't what the feed says it was")
      NotAStore(_) => report(3, "that folder isn't a store, which `rowfeed init` makes")
      error.Error(reason) => report(3, "the store can't be made: {reason}")
      io.Error(reason) => report(3, "{reason}")
      Damaged(damage) => report(4, "{damage.file}: {damage.problem}")
    }
  }

  0
}
