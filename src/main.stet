// rowfeed: a small store that logs only byte changes to pages, and a decoder that turns that log
// back into row changes.
import cli
import error
import io
import system
import tasks
import ./change { Mismatch }
import ./decoder
import ./feed { Feed, NotYetDecoded, Trimmed, WrongMark }
import ./feed_output { Resume }
import ./frames { Damaged }
import ./last_commit { Note, NoteWriter }
import ./layout { NotAStore, OpenStore, Switched }
import ./log { PageLog, SegmentSize }
import ./mark { Mark }
import ./mirror { InsideStore, NotACopy, WrongRows }
import ./page { PageSize }
import ./page_file
import ./replay { Progress }
import ./retention
import ./roster { Name, UnknownConsumer }
import ./script { Mistake }
import ./snapshot
import ./store { Writer, committed_table }
import ./trim

const poll_interval = 100ms

// These are the only ways in which any file is changed.
claim never uses files except [
  files.read,
  io.Folder.open_to_edit,
  io.Folder.lock,
  io.File.lock,
  io.File.unlock,
  io.Folder.sync,
  io.File.sync,
  io.Appender.sync,
  layout.create,
  frames.add,
  io.Folder.save,
  io.Folder.make_folders,
  io.Folder.remove,
  io.Folder.open_appender,
  mirror.save_copy,
  Feed.replace_front,
  page_file.save,
  Note.open,
  NoteWriter.write,
]

// A path may lead to another store at any moment. So once a store has been opened, its files are
// only reached through that open folder. `mirror`'s copy has a path of its own.
claim never uses files except [
  layout.create,
  layout.with_open,
  OpenStore.check_in_place,
  mirror.destination,
  mirror.read_copy,
  mirror.save_copy,
  io.Folder.stat,
  io.Folder.exists,
  io.Folder.list_names,
  io.Folder.subfolder,
  io.Folder.lock,
  io.Folder.open,
  io.Folder.open_to_write,
  io.Folder.open_appender,
  io.Folder.create_new,
  io.Folder.save,
  io.Folder.save_with,
  io.Folder.make_folders,
  io.Folder.rename,
  io.Folder.remove,
  io.Folder.sync,
  io.File.size,
  io.File.read_exact,
  io.File.read_all,
  io.File.read_with,
  io.File.lock,
  io.File.unlock,
  io.File.add,
  io.File.write_at,
  io.File.sync,
  io.File.close,
  io.Appender.add,
  io.Appender.cut_to,
  io.Appender.sync,
  io.Reader.read_until,
]

// Log is only ever removed by the function that's proved to keep what's needed.
claim never uses io.Folder.remove except [PageLog.remove, Feed.remove_draft]
claim never uses PageLog.remove except [retention.discard_old_log]

// The page files say what that is, and each is only saved by its owner.
claim never uses page_file.save except [Progress.checkpoint]

claim never uses Progress.checkpoint except [
  Writer.checkpoint_if_due,
  decoder.Decoder.checkpoint_if_due,
]

// There is one way each to write the log, the feed and the bookmark, to commit and to report it.
claim never uses frames.add except [PageLog.append, Feed.publish]
claim never uses PageLog.append except [Writer.write_record]
claim never uses Writer.commit except [script.run_line]
claim never uses script.report_commit except [script.run_line]

claim never uses io.Folder.save except [
  Feed.save_bookmark,
  PageLog.save_again,
  roster.save,
  OpenStore.note_roster,
]

claim never uses mirror.save_copy except [mirror.update]
claim never uses Feed.save_bookmark except [Feed.publish]
claim never uses Feed.publish except [decoder.Decoder.decode]

// Lines are only discarded by the function that's proved to keep what the consumers need.
claim never uses Feed.replace_front except [Feed.discard_through]
claim never uses Feed.discard_through except [trim.through]
claim never uses roster.save except [roster.take_turn, roster.acknowledge, roster.forget]

// Keeps a table of rows, and decodes its page log into a feed of row changes.
type Command =
  | init(store: cli.File, Init)  // make a store in a new or empty folder
  | run(store: cli.File)  // run the statements on standard input
  | get(store: cli.File, key: Text)  // print a row's committed value
  | scan(store: cli.File)  // print the committed table
  | decode(store: cli.File, Decode)  // decode new transactions into the feed
  | feed(store: cli.File, Resume)  // print the feed, a line of JSON for each transaction
  | snapshot(store: cli.File, AsOf)  // print the table as of a transaction, with its mark
  | mirror(store: cli.File, file: cli.File, Mirror)  // apply the feed to a plain copy of the table
  | ack(store: cli.File, name: Name, number: Size, mark: Mark)  // record how far a consumer is
  | forget(store: cli.File, name: Name)  // remove a consumer
  | consumers(store: cli.File)  // print the last trim and each consumer
  | trim(store: cli.File, number: Size)  // discard old lines that no consumer needs
  | status(store: cli.File)  // print how far the store and the decoder are

data Init {
  page_size: PageSize = 4096,             // bytes in a page, from 64 to 32768
  segment_size: SegmentSize = 4_194_304,  // bytes of log in a file
}

data Decode {
  follow: Bool,  // keep decoding as the log grows, until stopped
}

data AsOf {
  as_of: Size?,  // this transaction, and not the last one that's been decoded
}

data Mirror {
  ack: Name?,  // then acknowledge what's been copied, as this consumer
}

Command is cli.Cli
Init is cli.Cli
Decode is cli.Cli
AsOf is cli.Cli { as_of as "--as-of N" }
Mirror is cli.Cli { ack as "--ack NAME" }

data NoSuchRow {}

fn perform(command: Command) {
  match command {
    :init(folder, sizes) => layout.create(folder.path(), sizes.page_size, sizes.segment_size)
    :run(folder)
      | :get(folder, _)
      | :scan(folder)
      | :decode(folder, _)
      | :feed(folder, _)
      | :snapshot(folder, _)
      | :mirror(folder, _, _)
      | :ack(folder, _, _, _)
      | :forget(folder, _)
      | :consumers(folder)
      | :trim(folder, _)
      | :status(folder) => layout.with_open(folder.path(), store => perform_on(store, command))
  }
}

fn perform_on(store: OpenStore, command: Command) {
  match command {
    :init(_, _) => panic("init has no store to open")
    :run(_) => run(store)
    :get(_, key) => print_value(store, key)
    :scan(_) => print_table(store)
    :decode(_, options) => decode(store, options.follow)
    :feed(_, resume) => feed_output.print(store, resume)
    :snapshot(_, options) => print_snapshot(store, options.as_of)
    :mirror(_, file, options) => {
      through = mirror.update(store, file.path(), options.ack)
      io.write_stdout("copied through {through}\n")
    }
    :ack(_, name, number, mark) => {
      roster.acknowledge(store, name, number, mark)
      io.write_stdout("{name} at {number}\n")
    }
    :forget(_, name) => {
      roster.forget(store, name)
      io.write_stdout("forgot {name}\n")
    }
    :consumers(_) => print_consumers(store)
    :trim(_, number) => print_trim(trim.through(store, number))
    :status(_) => print_status(store)
  }
}

fn run(store: OpenStore) {
  var writer = Writer.open(store)
  script.run(edit writer, io.stdin()) catch Mistake(mistake) {
    writer.close()
    fail mistake
  }

  writer.close()
}

fn print_value(store: OpenStore, key: Str) {
  value = committed_table(store).get(key) else fail NoSuchRow {}
  io.write_stdout("{value}\n")
}

fn print_table(store: OpenStore) {
  rows = committed_table(store)
  io.with_stdout(
    add => for key in rows.sorted_keys() {
      add("{key} {rows.get(key) else panic("a listed key has a row")}\n")
    }
  )
}

fn decode(store: OpenStore, keeps_following: Bool) {
  var follower = decoder.open(store), reported: Size? = none
  loop {
    follower.catch_up()
    through = follower.bookmark.end.transaction
    if reported != through { io.write_stdout("decoded through {through}\n") }
    reported = through
    if not keeps_following or tasks.sleep(poll_interval) is not :woke { return }
  }
}

fn print_snapshot(store: OpenStore, number: Size?) {
  found = snapshot.table_as_of(store, number)
  io.with_stdout(add => {
    add("through {found.through} mark {found.mark}\n")
    for key in found.rows.keys().sorted() { add("{key} {found.rows[key]}\n") }
  })
}

fn print_consumers(store: OpenStore) {
  trimmed = store.feed().open().last_trimmed()  // Read first, so that it's never past a consumer.
  print_positions(trimmed, roster.read(store), "")
}

fn print_trim(done: trim.Report) { print_positions(done.trimmed, done.holders, "held by ") }

fn print_positions(trimmed: Size, consumers: roster.Consumers, prefix: Str) {
  io.with_stdout(add => {
    add("trimmed through {trimmed}\n")
    for name in consumers.keys().sorted() { add("{prefix}{name} at {consumers[name]}\n") }
  })
}

fn print_status(store: OpenStore) {
  decoded = store.feed().bookmark().end.transaction  // Read first, so that it's never the larger.
  rows = committed_table(store)
  io.with_stdout(add => {
    add("committed through {rows.images.transaction}\n")
    add("decoded through {decoded}\n")
    add("rows {rows.row_count()}\n")
    add("pages {rows.page_count()}\n")
    add("log segments {store.log.segments().size}\n")
  })
}

fn refusal(gap: NotYetDecoded) -> Text {
  if gap.is_resuming {
    "can't resume after transaction {gap.asked}"
  } else {
    "transaction {gap.asked} isn't decoded yet"
  }
}

fn report(exit_code: u8, message: Str) -> u8 {
  io.report(exit_code, "rowfeed: {system.unquoted_line(message)}")
}

pub fn main() -> u8 {
  command = cli.read<Command>("rowfeed") catch e { return cli.report(e) }
  perform(command) catch failure {
    return match failure {
      Mistake(mistake) => report(1, "line {mistake.line_number}: {mistake.problem.message}")
      NoSuchRow(_) => report(1, "no row has that key")
      NotYetDecoded(gap) => report(1, "{refusal(gap)}, since the feed only reaches {gap.decoded}")
      WrongMark(gap) => report(
        1,
        "the feed reaches transaction {gap.decoded} and doesn't have that mark at {gap.asked}, "
          + "so the store may have been restored",
      )
      Trimmed(gone) => report(
        1,
        "the feed has been trimmed through {gone.through}, so nothing can start before that",
      )
      UnknownConsumer(unknown) => report(1, "there's no consumer named {unknown.name}")
      InsideStore(_) => report(1, "a copy can't go in the store's log, store or decoder folder")
      NotACopy(_) => report(1, "that file isn't a copy that `rowfeed mirror` made")
      Mismatch(row) => report(1, "the copy's row {row.key} isn't what the feed says it was")
      WrongRows(_) => report(1, "the copy's rows aren't this table's, so remove it to start afresh")
      NotAStore(_) => report(3, "that folder isn't a store, which `rowfeed init` makes")
      Switched(_) => report(3, "the store was moved or switched meanwhile, so no copy was saved")
      error.Error(reason) => report(3, "the store can't be made: {reason}")
      io.Error(reason) => report(3, "{reason}")
      Damaged(damage) => report(4, "{damage.file}: {damage.problem}")
    }
  }

  0
}
