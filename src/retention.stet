// Discards the log that nobody needs. After a restart, the store and the decoder each replay from
// their own page file, so a segment can go only once both files on disk are past it.
import io
import ./frames
import ./labels
import ./layout { OpenStore, pages_in }
import ./log { PageLog }
import ./page_file
import ./position { Position }

// Where replay from a page file would begin. Whoever saved it may not have synced its name yet, and
// a power cut would then bring back the older file, so this syncs it after reading.
fn durable_start(store: OpenStore, folder: Str) -> Position {
  claim if succeeds {
    after frames.first_value<page_file.Header>(_, _, _) returned _ { io.Folder.sync returned _ }
  }

  claim if succeeds {
    last frames.first_value<page_file.Header>(
      _,
      pages_in(folder),
      labels.page_file_header(store.id),
    ) returned found and result == found.position
  }

  claim before io.Folder.sync(_, synced) { synced == folder }

  header = frames.first_value<page_file.Header>(
    store.root,
    pages_in(folder),
    labels.page_file_header(store.id),
  )
  store.root.sync(folder)
  header.position
}

fn store_start(store: OpenStore) -> Position {
  claim if succeeds { durable_start(store, store.store_folder) returned result }

  durable_start(store, store.store_folder)
}

fn decoder_start(store: OpenStore) -> Position {
  claim if succeeds { durable_start(store, store.decoder_folder) returned result }

  durable_start(store, store.decoder_folder)
}

// If a reader is loading the table, this leaves the log for next time rather than wait.
pub fn discard_old_log(store: OpenStore) {
  claim before PageLog.remove(_, segment) {
    last decoder_start returned start and segment < start.segment
  }

  claim before PageLog.remove(_, segment) {
    last store_start returned start and segment < start.segment
  }

  _lock = store.lock(store.log.folder, wait: 0s) catch io.Error { reason: :busy, .. } { return }
  first_needed = min(store_start(store).segment, decoder_start(store).segment)
  unneeded = store.log.segments().filter(segment => segment < first_needed)
  for segment in unneeded { store.log.remove(segment) }
  if not unneeded.is_empty() { store.root.sync(store.log.folder) }
}

// Nothing is discarded until the result is dropped. It's for readers, who have no page file.
pub fn hold_log(store: OpenStore) -> io.Lock { store.lock(store.log.folder, shared: true) }
