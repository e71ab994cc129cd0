// Follows the page log with page images of its own, and publishes each commit's net effect.
import io
import ./feed { Bookmark, Feed, Transaction }
import ./images { Images }
import ./last_commit { Note }
import ./layout { OpenStore }
import ./log { Entry, PageLog }
import ./page_file
import ./replay { Progress }
import ./retention
import ./row_diff

// After any failure it may be ahead of its bookmark, and has to be dropped.
pub type Decoder {
  store: OpenStore,
  images: Images,
  progress: Progress,
  pub readonly bookmark: Bookmark,
  lock: io.Lock,
}
  claim every method {
    @bookmark == old @bookmark or @bookmark.is_past(old @bookmark)
  }

pub spec fn Decoder.has_published_all_it_read(self) -> Bool {
  @images.transaction <= @bookmark.end.transaction
}

// Waits for any other decoder to finish.
pub fn open(store: OpenStore) -> Decoder {
  claim if succeeds {
    last Feed.bookmark returned saved and result.bookmark == saved
  }

  // Reading never starts beyond the bookmark, which would skip what's between them.
  claim if succeeds { result.progress.next <= result.bookmark.position }
  claim if succeeds { result.has_published_all_it_read() }

  lock = store.lock(store.decoder_folder)
  bookmark = store.feed().bookmark()
  (images, position) = page_file.load(store.root, store.decoder_pages(), store.id, store.page_size)
  if position > bookmark.position or images.transaction > bookmark.end.transaction {
    fail store.feed().damaged_bookmark("it's older than the decoder's page file")
  }

  retention.discard_old_log(store)
  Decoder { store, images, progress: Progress(position), bookmark, lock }
}

// Publishes every transaction that has been committed so far.
pub fn Decoder.catch_up(edit self) {
  proved require @has_published_all_it_read()
  claim if succeeds { @has_published_all_it_read() }
  claim if succeeds {
    last Note.transaction returned noted and @bookmark.end.transaction >= noted
  }

  log = copy @store.log
  committed = log.note.transaction()  // Read first, as the log may grow meanwhile.
  for entries in log.read(copy @progress.next) {
    var done = 0
    while done < entries.size { done += @decode(entries[done..]) }
  }

  log.check_reaches(@progress.settled, @bookmark.position)
  log.check_has_commit(@progress.next, @images.transaction, committed)
}

// Moves the bookmark once, from the first of these entries, and returns how many of them it took.
fn Decoder.decode(edit self, entries: [Entry]) -> Int {
  proved require @has_published_all_it_read()
  claim if succeeds { @has_published_all_it_read() }
  claim if succeeds and not entries.is_empty() {
    0 < result <= entries.size and @progress.next == entries[result - 1].next
  }

  // The bookmark only moves forward.
  claim before Feed.publish(_, was, _, position, _) {
    was == old @bookmark and position > was.position
  }

  claim before Feed.save_bookmark(_, saved) { saved.is_past(old @bookmark) }

  // It never passes a record that a power cut could take back.
  claim before Feed.publish(_, _, _, position, _) { PageLog.secure(end: position) returned _ }

  // The decoder goes on from the bookmark that it saved.
  claim if succeeds {
    every Feed.save_bookmark(_, saved) returned _ { saved == @bookmark }
  }

  claim @bookmark == old @bookmark or Feed.save_bookmark(bookmark: @bookmark) returned _

  // No commit is skipped: each one that the bookmark passes is compared, and published as found.
  claim before Feed.publish(_, was, batch, _, through) {
    row_diff.changes.calls.size == through - was.end.transaction and has_all_found(batch)
  }

  // However little log its rows took, it publishes no more than a segment and one transaction.
  claim before Feed.publish(_, _, batch, _, _) {
    batch.is_empty()
      or batch[..batch.size - 1].sum(each => each.size()) < old @store.log.segment_size
  }

  // The pages that are compared are the very ones that are then committed.
  claim before Images.conclude(images, outcome) {
    if outcome is :commit(number) and number > old @bookmark.end.transaction {
      last row_diff.changes(compared) returned _ and identical(compared, images)
    }
  }

  var found = List<Transaction>(), found_size = 0, taken = 0
  while taken < entries.size and found_size < @store.log.segment_size {
    // Each commit since the bookmark has been compared, and `found` has those that changed a row.
    invariant row_diff.changes.calls.size == max(@images.transaction - @bookmark.end.transaction, 0)
    invariant has_all_found(found)
    invariant found_size == found.sum(each => each.size())

    @progress.follow(@store.log, edit @images, entries[taken], (number, images) => {
      // The page file is older than the bookmark. Up to there, the log only brings it up to date.
      if number <= @bookmark.end.transaction { return }
      changes = row_diff.changes(images)
      if changes.is_empty() { return }
      transaction = Transaction { number, changes }
      found_size += transaction.size()
      found.push(transaction)
    })

    taken += 1
  }

  if @progress.settled > @bookmark.position {
    if @images.transaction < @bookmark.end.transaction {
      fail @store.log.damaged(@bookmark.position, "follows fewer commits than have been decoded")
    }

    @store.log.secure(@progress.settled)
    @bookmark = @store.feed().publish(@bookmark, found, @progress.settled, @images.transaction)
  } else if @images.transaction > @bookmark.end.transaction {
    fail @store.log.damaged(@bookmark.position, "follows more commits than have been decoded")
  }

  @checkpoint_if_due()
  taken
}

// The batch has just the commits that were found to change a row, each under its own number.
spec fn has_all_found(batch: [Transaction]) -> Bool {
  (every row_diff.changes(images) returned changes {
    changes.is_empty() or any each in batch {
      each.number == images.transaction + 1 and each.changes == changes
    }
  })
    and every each in batch {
      any row_diff.changes(images) returned changes {
        each.number == images.transaction + 1 and each.changes == changes
      }
    }
}

fn Decoder.checkpoint_if_due(edit self) {
  // The page file never passes the bookmark, so the log that's kept covers all that's undecoded.
  proved require @progress.settled <= @bookmark.position
  claim before page_file.save(_, path, _, _, position) {
    path == (old @store).decoder_pages() and position <= old @bookmark.position
  }

  if not @progress.is_checkpoint_due(@store.log, @images) { return }
  @progress.checkpoint(@store.root, @store.decoder_pages(), @store.id, @images)
  retention.discard_old_log(@store)
}
