// The feed on disk, and the bookmark that says how much of it counts.
//
// The feed's file is a run of batches, after a head if it's been trimmed. This file has the
// formats, and each of its parts does one job on them.
part feed/publishing, feed/reading, feed/searching, feed/marks, feed/trimming

import bytes { Bytes }
import io
import ./change { Change }
import ./frames { Damaged }
import ./labels
import ./mark { Mark }
import ./position { Position }
import ./signposts { End, Signpost }

pub data Transaction { number: Size, changes: List<Change> }

// The bytes of its keys and values.
pub fn Transaction.size(self) -> Int {
  @changes.sum(
    change => change.key.size + (change.before?.size else 0) + (change.after?.size else 0)
  )
}

// `previous` is the offset of the last lines before it, which lets a reader start from the end. A
// batch has either lines, or the children of the signpost that's at its offset.
data Batch { previous: Size, transactions: List<Transaction>, signposts: List<Signpost> = [] }
Batch is Bytes { is_saved = true }

// What's left of the lines that have been discarded. A feed that was never trimmed has none saved.
data Head {
  trimmed: Size = 0,  // the last of those lines
  digest: u64 = 0,    // of the table after it
  start: Size = 0,    // the offset of the first batch that's left, which stands for any before it
}

Head is Bytes { is_saved = true }

// How the feed's file begins. Each batch is `shift` bytes earlier in it than its offset.
data Front { head: Head = Head {}, shift: Int = 0 }

// With its frame. It only keeps a large first batch from being read in search of a head.
const largest_head = 128

pub data Bookmark {
  position: Position = Position {},  // the log has been decoded up to here
  end: End = End { transaction: 0, feed_size: 0, last_batch: 0, digest: none },  // as of there
  signposts: List<Signpost> = [],  // their roots
}

// Stores have always saved the end's fields as the bookmark's own. Only its file has this form.
data SavedBookmark {
  position: Position = Position {},
  transaction: Size = 0,
  feed_size: Size = 0,
  last_batch: Size = 0,
  digest: u64? = none,
  signposts: List<Signpost> = [],
}

SavedBookmark is Bytes { is_saved = true }

fn Bookmark.saved(self) -> SavedBookmark {
  claim result.restored() == self

  End { transaction, feed_size, last_batch, digest } = @end
  SavedBookmark {
    position: @position,
    transaction,
    feed_size,
    last_batch,
    digest,
    signposts: @signposts,
  }
}

fn SavedBookmark.restored(self) -> Bookmark {
  SavedBookmark { position, transaction, feed_size, last_batch, digest, signposts } = self
  Bookmark { position, end: End { transaction, feed_size, last_batch, digest }, signposts }
}

pub spec fn Bookmark.is_past(self, earlier: Bookmark) -> Bool {
  @position > earlier.position
    and @end.transaction >= earlier.end.transaction
    and @end.feed_size >= earlier.end.feed_size
}

pub fn first_bookmark(id: u32) -> List<u8> {
  frames.of_value(labels.bookmark(id), 0, SavedBookmark {})
}

pub data Feed { root: read io.Folder, folder: Str, id: u32, batch_size: Size = 32_768 }

fn Feed.batch_label(self) -> u32 { labels.feed_batch(@id) }
fn Feed.path(self) -> Text { "{@folder}/feed" }
fn Feed.bookmark_path(self) -> Text { "{@folder}/bookmark" }

pub fn Feed.damaged_bookmark(self, problem: Str) -> Damaged {
  Damaged { file: @root.name_of(@bookmark_path()), problem }
}

// A decoder may have been killed before its bookmark's name was synced, so this syncs it.
pub fn Feed.bookmark(self) -> Bookmark {
  claim if succeeds {
    after frames.first_value<SavedBookmark>(_, _, _) returned _ { io.Folder.sync returned _ }
  }

  saved = frames.first_value<SavedBookmark>(@root, @bookmark_path(), labels.bookmark(@id))
  @root.sync(@folder)
  saved.restored()
}

fn Feed.stale_bookmark(self) -> Damaged {
  @damaged_bookmark("it's older than the feed's last trim")
}

// A head that's damaged is taken for none, and then the batches aren't where they should be.
fn Feed.read_front(self, file: io.File) -> Front {
  body = frames.find_at(file, largest_head, labels.feed_head(@id), 0) else return Front {}
  head = bytes.try_decode<Head>(body)
    else fail Damaged { file: file.name, problem: "its head has an unknown format" }
  Front { head, shift: head.start - (frames.header_size + body.size) }
}

fn Feed.save_bookmark(self, bookmark: Bookmark) {
  claim if succeeds { io.Folder.save returned _ }
  claim before io.Folder.save(_, path, data, _, is_durable) {
    path == @bookmark_path()
      and data == frames.of_value(labels.bookmark(@id), 0, bookmark.saved())
      and is_durable
  }

  @root.save(@bookmark_path(), frames.of_value(labels.bookmark(@id), 0, bookmark.saved()))
}
