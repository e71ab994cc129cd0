// A store's folder:
//
//     settings           its id, and the sizes that were chosen when it was made
//     log/NUMBER         the page log
//     store/pages        the store's page file
//     store/last_commit  how far the log has been synced, which the first writer adds
//     decoder/pages      the decoder's own page file
//     decoder/feed       the row changes
//     decoder/bookmark   how far the log has been decoded, and where the feed ends
//     decoder/consumers  a folder, with the record of named consumers in it
import bytes { Bytes }
import file_trees
import io
import system
import ./feed { Bookmark, Feed }
import ./frames
import ./log { PageLog, SegmentSize }
import ./page { PageSize }
import ./roster
import ./snapshot

// Stores that were made before there were ids, or named consumers, have those defaults.
data Settings {
  page_size: PageSize,
  segment_size: SegmentSize,
  id: u32 = 0,
  has_roster: Bool = false,
}

Settings is Bytes { is_saved = true }

// The other files' labels come from the id, so this one's can't.
const settings_label: u32 = 0

pub type Layout {
  folder: Path,
  pub readonly id: u32,
  pub readonly page_size: PageSize,
  pub readonly log: PageLog,
  pub readonly has_roster: Bool,
}

pub data NotAStore {}

// The folder appears whole or not at all, and never replaces one that has anything in it.
pub fn create(folder: Path, page_size: PageSize, segment_size: SegmentSize) {
  id = u32(Random.below(1 << 32))
  settings = Settings { page_size, segment_size, id, has_roster: true }
  no_pages = frames.of_value(id, 0, snapshot.Header {})
  options = system.TreeOptions {
    max_total_bytes: Size.largest(),
    mode: 0o666,
    allow_empty_target: true,
  }

  file_trees.save_tree_with(folder, options, (edit tree) => {
    for name in ["log", "store", "decoder", "decoder/consumers"] { tree.add_folder(name) }
    tree.add_file("settings", add => add(frames.of_value(settings_label, 0, settings)))
    tree.add_file("store/pages", add => add(no_pages))
    tree.add_file("decoder/pages", add => add(no_pages))
    tree.add_file("decoder/bookmark", add => add(frames.of_value(id, 0, Bookmark {})))
    tree.add_file("decoder/consumers/record", add => add(roster.empty_record(id)))
  })
}

pub fn open(folder: Path) -> Layout {
  settings = frames.first_value<Settings>(
    "{folder}/settings",
    settings_label,
  ) catch io.Error { reason: :missing, .. } {
    fail NotAStore {}
  }

  log = PageLog { folder: "{folder}/log", segment_size: settings.segment_size, id: settings.id }
  Layout {
    folder,
    id: settings.id,
    page_size: settings.page_size,
    log,
    has_roster: settings.has_roster,
  }
}

// Makes sure that the settings on the disk say that there's a record of consumers. If they say so
// already, whoever saved them may not have synced their name yet.
pub fn Layout.note_roster(self) {
  if @has_roster { return io.sync(@root_folder()) }

  settings = Settings {
    page_size: @page_size,
    segment_size: @log.segment_size,
    id: @id,
    has_roster: true,
  }

  io.save("{@folder}/settings", frames.of_value(settings_label, 0, settings))
}

// Whether a file at `path` might be taken for one of the store's own.
pub fn Layout.is_reserved(self, path: Path) -> Bool {
  io.is_within(path, @log_folder())
    or io.is_within(path, @store_folder())
    or io.is_within(path, @decoder_folder())
}

pub fn Layout.feed(self) -> Feed { Feed { folder: "{@folder}/decoder", label: @id } }
pub fn Layout.root_folder(self) -> Path { "{@folder}/" }
pub fn Layout.log_folder(self) -> Path { "{@folder}/log/" }
pub fn Layout.store_folder(self) -> Path { "{@folder}/store/" }
pub fn Layout.store_pages(self) -> Path { "{@folder}/store/pages" }
pub fn Layout.last_commit(self) -> Path { "{@folder}/store/last_commit" }
pub fn Layout.decoder_folder(self) -> Path { "{@folder}/decoder/" }
pub fn Layout.decoder_pages(self) -> Path { "{@folder}/decoder/pages" }
pub fn Layout.roster_folder(self) -> Path { "{@folder}/decoder/consumers/" }
pub fn Layout.roster(self) -> Path { "{@folder}/decoder/consumers/record" }
