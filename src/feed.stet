// The feed on disk, and the bookmark that says how much of it counts.
//
// Batches are first synced to the feed file, and then published by saving the bookmark. Readers
// stop at the bookmark, and the next batch is written there. So a kill between the two steps leaves
// bytes that nobody has seen, and that the decoder replaces when it resumes.
//
// A trim replaces the file, in one rename, with a head and then the batches that are left. Those
// keep their offsets, so the bookmark stays as it is, and the decoder needn't be told.
import bytes { Bytes }
import io
import ./change { Change }
import ./frames { Damaged }
import ./log { Position }
import ./mark { Mark }
import ./signposts { End, Signpost }

pub data Transaction { number: Size, changes: List<Change> }

// The bytes of its keys and values.
pub fn Transaction.size(self) -> Int {
  @changes.sum(
    change => change.key.size + (change.before?.size else 0) + (change.after?.size else 0)
  )
}

// `previous` is the offset of the last lines before it, which lets a reader start from the end. A
// batch has either lines, or the children of the signpost that's at its offset.
data Batch { previous: Size, transactions: List<Transaction>, signposts: List<Signpost> = [] }
Batch is Bytes { is_saved = true }

// What's left of the lines that have been discarded. A feed that was never trimmed has none saved.
pub data Head {
  trimmed: Size = 0,  // the last of those lines
  digest: u64 = 0,    // of the table after it
  start: Size = 0,    // the offset of the first batch that's left, which stands for any before it
}

pub Head is Bytes { is_saved = true }

// With its frame. It only keeps a large first batch from being read in search of a head.
const largest_head = 128

pub data Bookmark {
  position: Position = Position {},  // the log has been decoded up to here
  transaction: Size = 0,             // the last commit before that
  feed_size: Size = 0,
  last_batch: Size = 0,
  digest: u64? = none,             // of the table at this point, unless it's still to be worked out
  signposts: List<Signpost> = [],  // their roots
}

pub Bookmark is Bytes { is_saved = true }

pub spec fn Bookmark.is_past(self, earlier: Bookmark) -> Bool {
  @position > earlier.position
    and @transaction >= earlier.transaction
    and @feed_size >= earlier.feed_size
}

// Each is after transaction `after` and no later than `through`, and they're in order.
pub spec fn are_in_order(transactions: [Transaction], after: Int, through: Int) -> Bool {
  every i in 0..transactions.size {
    after < transactions[i].number <= through
      and every j in 0..i { transactions[j].number < transactions[i].number }
  }
}

pub data Feed { root: read io.Folder, folder: Str, label: u32, batch_size: Size = 32_768 }

// A reader asked to resume from a transaction that the feed hasn't reached.
pub data NotYetDecoded { asked: Size, decoded: Size }

// The same, for a command that isn't resuming.
pub data BeyondFeed { asked: Size, decoded: Size }

// Its mark isn't the table's as of that transaction, or the feed no longer reaches that far.
pub data WrongMark { asked: Size, decoded: Size }

// A line that it needs has been discarded.
pub data Trimmed { through: Size }

fn Feed.path(self) -> Text { "{@folder}/feed" }
fn Feed.draft_path(self) -> Text { "{@folder}/feed.draft" }
fn Feed.bookmark_path(self) -> Text { "{@folder}/bookmark" }

pub fn Feed.damaged_bookmark(self, problem: Str) -> Damaged {
  Damaged { file: @root.name_of(@bookmark_path()), problem }
}

// A decoder may have been killed before its bookmark's name was synced, so this syncs it.
pub fn Feed.bookmark(self) -> Bookmark {
  claim if succeeds {
    after frames.first_value<Bookmark>(_, _, _) returned _ { io.Folder.sync returned _ }
  }

  bookmark = frames.first_value<Bookmark>(@root, @bookmark_path(), @label)
  @root.sync(@folder)
  bookmark
}

// Adds the transactions that were found between the bookmark and `position`, and moves it there.
pub fn Feed.publish(
  self,
  was: Bookmark,
  take transactions: List<Transaction>,
  position: Position,
  transaction: Size,
) -> Bookmark {
  // Nothing is published that the old bookmark covered, or that the new one doesn't.
  proved require are_in_order(transactions, was.transaction, transaction)

  // The bookmark that's saved is the one that was asked for, and the one that's returned.
  claim before Feed.save_bookmark(feed, saved) {
    identical(feed, self) and saved.position == position and saved.transaction == transaction
  }

  claim if succeeds {
    last Feed.save_bookmark(_, saved) returned _ and saved == result
  }

  // The bookmark never passes a transaction that isn't safely in the feed.
  claim before Feed.append(_, end, _, added) {
    end.feed_size == was.feed_size
      and end.last_batch == was.last_batch
      and added == old transactions
  }

  claim before Feed.save_bookmark(_, saved) {
    if (old transactions).is_empty() {
      saved.feed_size == was.feed_size and saved.last_batch == was.last_batch
    } else {
      last Feed.append returned end
        and saved.feed_size == end.feed_size
        and saved.last_batch == end.last_batch
    }
  }

  var end = End {
    transaction: was.transaction,
    feed_size: was.feed_size,
    last_batch: was.last_batch,
    digest: was.digest else @open_at(copy was).digest(),
  }

  var roots = copy was.signposts
  if not transactions.is_empty() { end = @append(end, edit roots, transactions) }
  now = Bookmark {
    position,
    transaction,
    feed_size: end.feed_size,
    last_batch: end.last_batch,
    digest: end.digest,
    signposts: roots,
  }

  @save_bookmark(now)
  now
}

// The head is read in the turn, since until then a trim may replace the file.
fn Feed.append(
  self,
  was: End,
  edit roots: List<Signpost>,
  take transactions: List<Transaction>,
) -> End {
  claim before io.Folder.open_appender(path: path) { path == @path() }
  claim before Feed.read_head(_, file) {
    any io.Folder.open_appender(path: _) returned turn { identical(file, turn.file) }
  }

  claim before Feed.add_batch(_, _, shift, _, _, _) {
    last Feed.read_head returned found and shift == found.1
  }

  // Each transaction is added once and in order, just after all that's been published.
  claim before in_batches(given, size) { given == old transactions and size == @batch_size }
  claim before Feed.add_batch(_, _, _, end, _, added) {
    last in_batches returned batches
      and added == batches[Feed.add_batch.calls.size]
      and if Feed.add_batch never called { end == was } else { last Feed.add_batch returned end }
  }

  claim if succeeds {
    last in_batches returned batches
      and Feed.add_batch.calls.size == batches.size
      and if batches.is_empty() { result == was } else { last Feed.add_batch returned result }
  }

  claim if succeeds { result.feed_size >= was.feed_size }
  claim if succeeds {
    after io.Appender.add(_, _) returned _ { io.Appender.sync returned _ }
  }

  var turn = @root.open_appender(@path())
  (head, shift) = @read_head(turn.file)
  if head.trimmed > was.transaction { fail @stale_bookmark() }

  var end = was
  for done, batch in take in_batches(transactions, @batch_size) {
    invariant Feed.add_batch.calls.size == done
    invariant if done == 0 { end == was } else { last Feed.add_batch returned end }

    end = @add_batch(edit turn, shift, end, edit roots, batch)
  }

  turn.sync()
  end
}

// A reader takes in a whole batch, so each has at most `size` bytes of rows, or just one line.
fn in_batches(take transactions: List<Transaction>, size: Size) -> List<List<Transaction>> {
  claim result.flat_map(batch => batch) == old transactions
  claim every batch in result { fits(batch, size) }

  var batches = List<List<Transaction>>(), batch = List<Transaction>(), filled = 0
  for transaction in take transactions {
    invariant filled == batch.sum(each => each.size()) and (batch.size <= 1 or filled <= size)

    if not batch.is_empty() and filled + transaction.size() > size {
      batches.push(replace(edit batch, []))
      filled = 0
    }

    filled += transaction.size()
    batch.push(transaction)
  }

  if not batch.is_empty() { batches.push(batch) }
  batches
}

spec fn fits(batch: [Transaction], size: Int) -> Bool {
  batch.size == 1 or (batch.size > 1 and batch.sum(each => each.size()) <= size)
}

fn Feed.add_batch(
  self,
  edit turn: io.Appender,
  shift: Int,
  was: End,
  edit roots: List<Signpost>,
  take transactions: List<Transaction>,
) -> End {
  // The frames follow on from the feed's end, and from each other.
  claim before frames.add(_, label, offset, _, moved) {
    label == @label
      and moved == shift
      and if frames.add never called {
        offset == was.feed_size
      } else {
        last frames.add returned offset
      }
  }

  claim if succeeds { result.feed_size > was.feed_size }

  // The last has these lines, and any before it has none.
  claim if succeeds {
    last frames.add(_, _, offset, body, _) returned end
      and offset == result.last_batch
      and end == result.feed_size
      and bytes.spells(body, Batch { previous: was.last_batch, transactions: old transactions })
  }

  claim before frames.add(_, _, _, _, _) {
    every frames.add(_, _, _, body, _) returned _ {
      last signposts.plant returned children and bytes.spells(body, Batch {
        previous: was.last_batch,
        transactions: [],
        signposts: children,
      })
    }
  }

  var end = was
  for each in transactions {
    end.transaction = each.number
    end.digest = change.digest_after(end.digest, each.changes)
  }

  body = bytes.encode(Batch { previous: was.last_batch, transactions })

  // Between two signposts there's about a batch's size of feed at most, or else a single batch.
  since_signpost = was.feed_size - (roots.last()?.end.feed_size else 0)
  if since_signpost > 0 and since_signpost + body.size > @batch_size {
    children = signposts.plant(edit roots, was)
    if not children.is_empty() {
      list = Batch { previous: was.last_batch, transactions: [], signposts: children }
      end.feed_size = frames.add(edit turn, @label, end.feed_size, bytes.encode(list), shift)
    }
  }

  end.last_batch = end.feed_size
  end.feed_size = frames.add(edit turn, @label, end.feed_size, body, shift)
  end
}

fn Feed.stale_bookmark(self) -> Damaged {
  @damaged_bookmark("it's older than the feed's last trim")
}

// Sets the head's frame apart from a first batch's.
fn Feed.head_label(self) -> u32 { @label ^ 0x4000_0000 }

// Also returns the shift of the frames after it. A head that's damaged is taken for none, and then
// the batches aren't where they should be.
fn Feed.read_head(self, file: io.File) -> (Head, Int) {
  body = frames.find_at(file, largest_head, @head_label(), 0) else return (Head {}, 0)
  head = bytes.try_decode<Head>(body)
    else fail Damaged { file: file.name, problem: "its head has an unknown format" }
  (head, head.start - (frames.header_size + body.size))
}

fn Feed.save_bookmark(self, bookmark: Bookmark) {
  claim if succeeds { io.Folder.save returned _ }
  claim before io.Folder.save(_, path, data, _, is_durable) {
    path == @bookmark_path() and data == frames.of_value(@label, 0, bookmark) and is_durable
  }

  @root.save(@bookmark_path(), frames.of_value(@label, 0, bookmark))
}

// The feed as far as one bookmark. Its file stays open, so a later trim takes nothing from it.
pub type Published {
  pub readonly bookmark: Bookmark,
  pub readonly head: Head = Head {},
  label: u32,
  file: io.File? = none,  // none until there's a batch
  shift: Int = 0,
}

pub fn Feed.open(self) -> Published {
  loop {
    published = @open_at(@bookmark())
    if published.head.trimmed <= published.bookmark.transaction { return published }

    // The decoder and then a trim may have got in between the bookmark and the file.
    if @bookmark() == published.bookmark { fail @stale_bookmark() }
  }
}

fn Feed.open_at(self, take bookmark: Bookmark) -> Published {
  if bookmark.feed_size == 0 { return Published { bookmark, label: @label } }

  file = @root.open(@path())
  (head, shift) = @read_head(file)
  Published { bookmark, head, label: @label, file, shift }
}

// The last line that's ever been discarded, or 0.
pub fn Published.trimmed(self) -> Size {
  // Only a first batch shows that there was no head, and not a damaged one.
  var offset: Size = 0
  if @head.trimmed == 0 and @bookmark.feed_size > 0 { _ = @read_batch(edit offset) }
  @head.trimmed
}

pub fn Published.check_has_lines_after(self, after: Size) {
  if after < @head.trimmed { fail Trimmed { through: @head.trimmed } }
}

// The digest of the table that the feed leads to. The first builds didn't save it.
pub fn Published.digest(self) -> u64 {
  @bookmark.digest else (@head.digest +% @digest_change(@head.trimmed))
}

// Passes on, in order, each transaction that's after `after`.
pub fn Published.read<E>(self, after: Size, visit: fn(Transaction) fails E) {
  @check_has_lines_after(after)
  if after > @bookmark.transaction {
    fail NotYetDecoded { asked: after, decoded: @bookmark.transaction }
  }

  @read_until(after, @bookmark.feed_size, visit)
}

fn Published.read_until<E>(self, after: Size, end: Size, visit: fn(Transaction) fails E) {
  var offset = @offset_after(after)
  while offset < end {
    for transaction in @read_batch(edit offset).transactions {
      if transaction.number > after { visit(transaction) }
    }
  }
}

// Passes on the same transactions as `read`, but from the newest to the oldest. Returns the
// number of the line before them, or 0.
pub fn Published.read_back<E>(self, after: Size, visit: fn(Transaction) fails E) -> Size {
  claim if succeeds { @head.trimmed <= after and result <= after }

  @check_has_lines_after(after)
  if after > @bookmark.transaction {
    fail BeyondFeed { asked: after, decoded: @bookmark.transaction }
  }

  var start: Size = max(@bookmark.last_batch, @head.start)
  while start < @bookmark.feed_size {
    var offset = start
    batch = @read_batch(edit offset)
    for _, transaction in reverse batch.transactions {
      if transaction.number <= after { return transaction.number }
      visit(transaction)
    }

    if start == @head.start { break }
    start = max(batch.previous, @head.start)
  }

  @head.trimmed
}

// The last line that's numbered `through` or lower, or the last that's been discarded if it's
// later.
pub fn Published.last_line(self, through: Size) -> Size {
  @read_back(max(through, @head.trimmed), _ => {})
}

// Reads as `read` does, with the table's mark after each transaction. If the reader has `saved` a
// mark, it gets nothing unless that's the table's as of `after`.
pub fn Published.read_with_marks<E>(
  self,
  after: Size,
  saved: Mark?,
  visit: fn(Transaction, Mark) fails E,
) {
  // A mark that's right isn't refused.
  claim if fails WrongMark(_) {
    saved is some(mark)
      and (after > @bookmark.transaction
        or (last Published.digest_as_of(number: after) returned found and found != mark.digest))
  }

  @check_has_lines_after(after)
  wrong_mark = WrongMark { asked: after, decoded: @bookmark.transaction }
  if saved is not none and after > @bookmark.transaction { fail wrong_mark }
  var digest = @digest_as_of(after)
  if saved is some(mark) and mark.digest != digest { fail wrong_mark }

  @read(after, transaction => {
    digest = change.digest_after(digest, transaction.changes)
    visit(transaction, Mark { digest })
  })

  // The mark was only checked against a signpost, so this is what ties it to the decoded table.
  if @bookmark.digest is some(decoded) and decoded != digest {
    fail Damaged { file: @batches().name, problem: "its lines don't lead to the decoded table" }
  }
}

// Takes what has changed since then off the next signpost's digest, or else the bookmark's.
fn Published.digest_as_of(self, number: Size) -> u64 {
  if number == @head.trimmed { return @head.digest }
  end = @signpost_for(number) else return @digest() -% @digest_change(number)

  var sum: u64 = 0
  @read_until(number, end.feed_size, each => { sum = change.digest_after(sum, each.changes) })
  end.digest -% sum
}

// What the transactions after `after` have added to the digest.
fn Published.digest_change(self, after: Size) -> u64 {
  var sum: u64 = 0
  @read(after, transaction => { sum = change.digest_after(sum, transaction.changes) })
  sum
}

// `number` has to be above the trim.
fn Published.signpost_for(self, number: Size) -> End? {
  signposts.find(@bookmark.signposts, number, end => {
    var offset = end.feed_size
    @read_batch(edit offset).signposts
  })
}

// Every line after `after` is at this offset or beyond it.
fn Published.offset_after(self, after: Size) -> Size {
  if after == @head.trimmed { return @head.start }
  if @signpost_for(after) is some(end) and end.transaction == after { return end.feed_size }
  @batch_to_resume_from(after)
}

// Walks back from the next signpost, or else from the end. That's only far among lines that were
// decoded before there were signposts.
fn Published.batch_to_resume_from(self, after: Size) -> Size {
  var start = @signpost_for(after)?.last_batch else @bookmark.last_batch
  while start > @head.start {
    var offset = start
    batch = @read_batch(edit offset)
    if batch.transactions[0].number <= after { break }
    start = batch.previous
  }

  max(start, @head.start)
}

// Moves `offset` past it.
fn Published.read_batch(self, edit offset: Size) -> Batch {
  frames.read_value<Batch>(@batches(), @label, edit offset, @shift)
}

fn Published.batches(self) -> read io.File {
  @file else panic("a feed that has a batch has a file")
}

// Discards every line up to `line`, which has to be one. There may be only one trim at a time.
pub fn Feed.discard_through(self, published: Published, line: Size) {
  // Readers are told of just that line.
  claim before frames.of_value<Head>(_, _, head) { head.trimmed == line }

  var end = published.batch_to_resume_from(line)
  batch = published.read_batch(edit end)
  first = @rest_of_batch(batch, line, end)
  start = Size(end - first.size)
  head = Head { trimmed: line, digest: published.digest_as_of(line), start }
  @replace_front(
    published,
    end,
    frames.of_value(@head_label(), 0, head) + first,
  ) catch io.Error(failure) {
    @remove_draft()  // It may have filled the disk.
    fail failure
  }
}

// The frame for what's left of a batch after `line`, if anything is. It ends where the whole one
// did.
fn Feed.rest_of_batch(self, batch: Batch, line: Size, end: Size) -> List<u8> {
  claim result.is_empty() == every each in batch.transactions { each.number <= line }
  claim result.is_empty()
    or (frames.parse(@label, Size(end - result.size), result) is some(body)
      and bytes.spells(body, Batch {
        previous: 0,
        transactions: batch.transactions.filter(each => each.number > line),
      }))

  kept = batch.transactions.filter(each => each.number > line)
  if kept.is_empty() { return [] }
  body = bytes.encode(Batch { previous: 0, transactions: kept })
  frames.encode(@label, Size(end - frames.header_size - body.size), body)
}

// Puts `front` in place of everything before the offset `end`.
fn Feed.replace_front(self, published: Published, end: Size, front: [u8]) {
  draft = @root.create_new(@draft_path(), replacing: @path())
  draft.add(front)

  // What's been published never changes, so the decoder can go on while that's copied.
  published_end = published.bookmark.feed_size
  published.batches().read_with(
    at: Size(end - published.shift),
    max_bytes: Size(published_end - end),
    chunk => draft.add(chunk),
  )
  draft.sync()

  // The rest is copied whether or not it's published, since the decoder may be about to do that.
  turn = @root.open_appender(@path())
  turn.file.read_with(at: Size(published_end - published.shift), chunk => draft.add(chunk))
  draft.close()
  @root.rename(@draft_path(), @path())
}

// A trim that was killed may have left one.
pub fn Feed.remove_draft(self) {
  claim before io.Folder.remove(_, removed, _) { removed == @draft_path() }

  @root.remove(@draft_path())
}
