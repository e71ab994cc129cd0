// A store's folder:
//
//     settings           the sizes that were chosen when it was made
//     log/NUMBER         the page log
//     store/pages        the store's page file
//     store/last_commit  how far the log has to reach, which the first writer adds
//     decoder/pages      the decoder's own page file
//     decoder/feed       the row changes
//     decoder/bookmark   how far the log has been decoded, and where the feed ends
import bytes { Bytes }
import file_trees
import io
import system
import ./feed { Bookmark, Feed }
import ./frames
import ./log { PageLog, SegmentSize }
import ./page { PageSize }
import ./snapshot

pub data Settings { page_size: PageSize, segment_size: SegmentSize }
pub Settings is Bytes { is_saved = true }

pub type Layout { folder: Path, pub readonly page_size: PageSize, pub readonly log: PageLog }

pub data NotAStore {}

// The folder appears whole or not at all, and never replaces one that has anything in it.
pub fn create(folder: Path, settings: Settings) {
  no_pages = frames.of_value(0, snapshot.Header {})
  options = system.TreeOptions {
    max_total_bytes: Size.largest(),
    mode: 0o666,
    allow_empty_target: true,
  }

  file_trees.save_tree_with(folder, options, (edit tree) => {
    for name in ["log", "store", "decoder"] { tree.add_folder(name) }
    tree.add_file("settings", add => add(frames.of_value(0, settings)))
    tree.add_file("store/pages", add => add(no_pages))
    tree.add_file("decoder/pages", add => add(no_pages))
    tree.add_file("decoder/bookmark", add => add(frames.of_value(0, Bookmark {})))
  })
}

pub fn open(folder: Path) -> Layout {
  settings = frames.first_value<Settings>(
    "{folder}/settings"
  ) catch io.Error { reason: :missing, .. } {
    fail NotAStore {}
  }

  log = PageLog { folder: "{folder}/log", segment_size: settings.segment_size }
  Layout { folder, page_size: settings.page_size, log }
}

pub fn Layout.feed(self) -> Feed { Feed { folder: "{@folder}/decoder" } }
pub fn Layout.root_folder(self) -> Path { "{@folder}/" }
pub fn Layout.log_folder(self) -> Path { "{@folder}/log/" }
pub fn Layout.store_folder(self) -> Path { "{@folder}/store/" }
pub fn Layout.store_pages(self) -> Path { "{@folder}/store/pages" }
pub fn Layout.last_commit(self) -> Path { "{@folder}/store/last_commit" }
pub fn Layout.decoder_folder(self) -> Path { "{@folder}/decoder/" }
pub fn Layout.decoder_pages(self) -> Path { "{@folder}/decoder/pages" }
