// The store: the table in memory, and the log that makes it durable.
import io
import ./feed { Feed }
import ./heap { Heap }
import ./images { Images, Outcome }
import ./last_commit { Note, NoteWriter }
import ./layout { OpenStore }
import ./log { PageLog }
import ./page_file
import ./replay { Progress }
import ./retention

// The one writer. After any failure it's ahead of its log, and has to be dropped.
pub type Writer {
  store: OpenStore,
  heap: Heap,
  progress: Progress,
  note: NoteWriter,
  lock: io.Lock,
}

fn recover(store: OpenStore) -> (Images, Progress) {
  // It never gives a table that's older than the last commit noted, or than the feed.
  claim if succeeds {
    last Note.transaction returned noted and result.0.transaction >= noted
  }

  claim if succeeds {
    last Feed.bookmark returned saved and result.1.settled >= saved.position
  }

  // These two are read first, as the log may grow meanwhile.
  decoded = store.feed().bookmark().position
  committed = store.log.note.transaction()

  (saved, position) = page_file.load(store.root, store.store_pages(), store.id, store.page_size)
  var images = saved, progress = Progress(position)
  for entries in store.log.read(position) {
    for entry in entries {
      progress.follow(store.log, edit images, entry, (_, _) => {})
    }
  }

  store.log.check_reaches(progress.settled, decoded)
  store.log.check_has_commit(progress.next, images.transaction, committed)
  (images, progress)
}

// Doesn't wait for the writer.
pub fn committed_table(store: OpenStore) -> Heap {
  _hold = retention.hold_log(store)
  Heap(recover(store).0)
}

// Waits for any other writer to finish.
pub fn Writer.open(store: OpenStore) -> Writer {
  // No work that an earlier writer left open can become part of the next commit.
  claim if succeeds { result.progress.next == result.progress.settled }
  claim before PageLog.append(_, _, record) { record.outcome is :rollback }

  // Nor is a record that it left taken to be on the disk.
  claim before NoteWriter.write(_, _, _) {
    last recover returned found and PageLog.secure(end: found.1.next) returned _
  }

  lock = store.lock(store.store_folder)
  (images, progress) = recover(store)
  store.log.secure(progress.next)
  note = store.log.note.open()
  note.write(images.transaction, progress.next)
  var writer = Writer { store, heap: Heap(images), progress, note, lock }

  // An earlier writer stopped partway. Without this, the next commit would take its work along.
  if writer.progress.is_in_transaction() { writer.rollback() }
  retention.discard_old_log(store)
  writer
}

pub fn Writer.close(take self) { @note.sync() }

pub type Operation = put(key: Text, value: Text) | delete(key: Text) | relocate(key: Text) | tidy

// Adds to the open transaction, which is everything since the last commit or rollback.
pub fn Writer.perform(edit self, operation: Operation) {
  claim before PageLog.append(_, _, record) { record.outcome is :unfinished }

  match operation {
    :put(key, value) => @heap.put(key, value)
    :delete(key) => @heap.delete(key)
    :relocate(key) => @heap.relocate(key)
    :tidy => for number in 0..@heap.page_count() {
      @heap.tidy(u32(number))
      @spill_if_large()
    }
  }

  @spill_if_large()
}

// A record with this outcome has been written to the log and synced.
pub spec fn has_logged(outcome: Outcome) -> Bool {
  any PageLog.append(_, _, record) returned _ { record.outcome == outcome }
}

// Returns the transaction's number, once it's durable.
pub fn Writer.commit(edit self) -> Size {
  claim if succeeds {
    result == old @heap.images.transaction + 1 and result == @heap.images.transaction
  }

  claim if succeeds {
    has_logged(:commit(result)) and NoteWriter.write(transaction: result) returned _
  }

  // The note is never ahead of the log, or a kill would leave a sound store looking damaged.
  claim before NoteWriter.write(_, noted, _) { has_logged(:commit(noted)) }

  transaction = Size(@heap.images.transaction + 1)
  @write_record(:commit(transaction))
  transaction
}

pub fn Writer.rollback(edit self) {
  claim before PageLog.append(_, _, record) { record.outcome is :rollback }
  claim if succeeds { has_logged(:rollback) }

  @write_record(:rollback)
}

pub fn Writer.checkpoint_if_due(edit self) {
  claim before page_file.save(_, path, _, _, _) { path == (old @store).store_pages() }

  if not @progress.is_checkpoint_due(@store.log, @heap.images) { return }
  @progress.checkpoint(@store.root, @store.store_pages(), @store.id, @heap.images)
  retention.discard_old_log(@store)
}

// A large transaction goes to the log as it runs, so that segments stay near their size.
fn Writer.spill_if_large(edit self) {
  if @heap.dirty_bytes() >= @store.log.segment_size { @write_record(:unfinished) }
}

fn Writer.write_record(edit self, outcome: Outcome) {
  claim if succeeds { has_logged(outcome) }

  claim before PageLog.append(_, _, record) {
    last Heap.next_record returned made and record == made
  }

  // It goes at the end of the log, and so never over an earlier record.
  claim before PageLog.append(log, at, record) {
    identical(log, old @store.log) and at == old @progress.next and record.outcome == outcome
  }

  claim if succeeds {
    last PageLog.append returned entry and @progress.next == entry.next
  }

  claim before NoteWriter.write(_, _, end) {
    last PageLog.append returned entry and end == entry.next
  }

  @progress.advance(@store.log.append(@progress.next, @heap.next_record(outcome)))
  @note.write(@heap.images.transaction, @progress.next)
}
