// A store's folder:
//
//     settings           its id, and the sizes that were chosen when it was made
//     log/NUMBER         the page log
//     store/pages        the store's page file
//     store/last_commit  how far the log has been synced, which the first writer adds
//     decoder/pages      the decoder's own page file
//     decoder/feed       the row changes
//     decoder/bookmark   how far the log has been decoded, and where the feed ends
//     decoder/consumers  a folder, with the record of named consumers in it
import bytes { Bytes }
import file_trees
import io
import system
import ./feed { Feed }
import ./frames
import ./labels
import ./last_commit { Note }
import ./log { PageLog, SegmentSize }
import ./page { PageSize }
import ./page_file
import ./roster

// Stores that were made before there were ids, or named consumers, have those defaults.
data Settings {
  page_size: PageSize,
  segment_size: SegmentSize,
  id: u32 = 0,
  has_roster: Bool = false,
}

Settings is Bytes { is_saved = true }

// A store's folder, held open, with its settings and the names of its files.
pub type OpenStore {
  path: Path,
  pub readonly root: read io.Folder,  // which every other name here is below
  pub readonly store_folder: Text,
  pub readonly decoder_folder: Text,
  pub readonly id: u32,
  pub readonly page_size: PageSize,
  pub readonly log: PageLog,
  pub readonly has_roster: Bool,
}

pub data NotAStore {}

// The store's path no longer leads to the folder that was opened.
pub data Switched {}

// The folder appears whole or not at all, and never replaces one that has anything in it.
pub fn create(folder: Path, page_size: PageSize, segment_size: SegmentSize) {
  id = u32(Random.below(1 << 32))
  settings = Settings { page_size, segment_size, id, has_roster: true }
  no_pages = frames.of_value(labels.page_file_header(id), 0, page_file.Header {})
  options = system.TreeOptions {
    max_total_bytes: Size.largest(),
    mode: 0o666,
    allow_empty_target: true,
  }

  file_trees.save_tree_with(folder, options, (edit tree) => {
    for name in ["log", "store", "decoder", "decoder/consumers"] { tree.add_folder(name) }
    tree.add_file("settings", add => add(frames.of_value(labels.settings, 0, settings)))
    tree.add_file("store/pages", add => add(no_pages))
    tree.add_file("decoder/pages", add => add(no_pages))
    tree.add_file("decoder/bookmark", add => add(feed.first_bookmark(id)))
    tree.add_file("decoder/consumers/record", add => add(roster.empty_roster(id)))
  })
}

// Opens the store once, so that a command stays with it wherever `path` leads later.
pub fn with_open<E>(path: Path, use: fn(OpenStore) fails E) {
  root = io.Folder.open_to_edit(path) catch io.Error { reason: :missing, .. } { fail NotAStore {} }
  settings = frames.first_value<Settings>(
    root,
    "settings",
    labels.settings,
  ) catch io.Error { reason: :missing, .. } {
    fail NotAStore {}
  }

  store_folder = real_name(root, path, "store")
  log = PageLog {
    root,
    folder: real_name(root, path, "log"),
    note: Note { root, path: "{store_folder}/last_commit", id: settings.id },
    gate: "settings",  // log/locking.stet says why this will do
    segment_size: settings.segment_size,
    id: settings.id,
  }

  use(OpenStore {
    path,
    root,
    store_folder,
    decoder_folder: real_name(root, path, "decoder"),
    id: settings.id,
    page_size: settings.page_size,
    log,
    has_roster: settings.has_roster,
  })
}

// An open folder follows no link, so one that leads elsewhere in the store is looked up by path.
// Any other is left to fail the commands that need it.
fn real_name(root: io.Folder, path: Path, name: Str) -> Text {
  if root.stat(name)?.kind is not some(:link) { return name }
  target = io.real_path("{path}/{name}") catch _ { return name }
  target.strip_prefix("{io.real_path(path)}/") else name
}

// Makes sure that the settings on the disk say that there's a record of consumers. If they say so
// already, whoever saved them may not have synced their name yet.
pub fn OpenStore.note_roster(self) {
  if @has_roster { return @root.sync() }

  settings = Settings {
    page_size: @page_size,
    segment_size: @log.segment_size,
    id: @id,
    has_roster: true,
  }

  @root.save("settings", frames.of_value(labels.settings, 0, settings))
}

// Whether a file at `path` might be taken for one of the store's own.
pub fn OpenStore.is_reserved(self, path: Path) -> Bool {
  ["log", "store", "decoder"].any(name => io.is_within(path, "{@path}/{name}/"))
}

pub fn OpenStore.check_in_place(self) {
  is_in_place =
    io.stat(@path) is some(now) and @root.stat() is some(opened) and now.is_same_file(opened)
  if not is_in_place { fail Switched {} }
}

pub fn OpenStore.lock(
  self,
  folder: Str,
  wait: Duration = forever,
  shared: Bool = false,
) -> io.Lock {
  @root.subfolder(folder).lock(wait, shared)
}

pub fn pages_in(folder: Str) -> Text { "{folder}/pages" }

pub fn OpenStore.feed(self) -> Feed { Feed { root: @root, folder: @decoder_folder, id: @id } }
pub fn OpenStore.store_pages(self) -> Text { pages_in(@store_folder) }
pub fn OpenStore.decoder_pages(self) -> Text { pages_in(@decoder_folder) }
pub fn OpenStore.roster_folder(self) -> Text { "{@decoder_folder}/consumers" }
pub fn OpenStore.roster(self) -> Text { "{@roster_folder()}/record" }
