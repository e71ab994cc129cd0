// rowfeed: a small store that logs only byte changes to pages, and a decoder that turns that log
// back into row changes.
import cli
import io
import system
import ./layout { Settings }
import ./log { SegmentSize }
import ./page { PageSize }

// Keeps a table of rows, and decodes its page log into a feed of row changes.
type Command =
  | init(store: cli.File, Init)  // make a store in a new or empty folder

data Init {
  page_size: PageSize = 4096,             // bytes in a page, from 64 to 32768
  segment_size: SegmentSize = 4_194_304,  // bytes of log in a file
}

Command is cli.Cli
Init is cli.Cli

fn perform(command: Command) {
  match command {
    :init(store, sizes) => layout.create(store.path(), Settings {
      page_size: sizes.page_size,
      segment_size: sizes.segment_size,
    })
  }
}

fn report(exit_code: u8, message: Str) -> u8 {
  io.report(exit_code, "rowfeed: {system.unquoted_line(message)}")
}

fn main() -> u8 {
  command = cli.read<Command>("rowfeed") catch e { return cli.report(e) }
  perform(command) catch failure { return report(3, "{failure}") }
  0
}
