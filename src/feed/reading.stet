// Reads the lines that have been published, forward or back.
part of feed

// A reader asked for a transaction that the feed hasn't reached, to resume after it or to look
// back.
pub data NotYetDecoded { asked: Size, decoded: Size, is_resuming: Bool }

// A line that it needs has been discarded.
pub data Trimmed { through: Size }

// The feed as far as one bookmark. Its file stays open, so a later trim takes nothing from it.
pub type Published {
  pub readonly bookmark: Bookmark,
  head: Head = Head {},  // not to be believed until a batch has been read
  label: u32,
  file: io.File? = none,  // none until there's a batch
  shift: Int = 0,
}

pub fn Feed.open(self) -> Published {
  loop {
    published = @open_at(@bookmark())
    if published.head.trimmed <= published.bookmark.end.transaction { return published }

    // The decoder and then a trim may have got in between the bookmark and the file.
    if @bookmark() == published.bookmark { fail @stale_bookmark() }
  }
}

fn Feed.open_at(self, take bookmark: Bookmark) -> Published {
  if bookmark.end.feed_size == 0 { return Published { bookmark, label: @batch_label() } }

  file = @root.open(@path())
  Front { head, shift } = @read_front(file)
  Published { bookmark, head, label: @batch_label(), file, shift }
}

// The last line that's ever been discarded, or 0.
pub fn Published.last_trimmed(self) -> Size {
  // Only a first batch shows that there was no head, and not a damaged one.
  var offset: Size = 0
  if @head.trimmed == 0 and @bookmark.end.feed_size > 0 { _ = @read_batch(edit offset) }
  @head.trimmed
}

// This reads nothing, so it's also true if the head is damaged. Reading any line reports that.
pub fn Published.may_have_line(self, number: Size) -> Bool { number > @head.trimmed }

pub spec fn Published.says_untrimmed_after(self, number: Size) -> Bool { @head.trimmed <= number }

pub fn Published.check_has_lines_after(self, after: Size) {
  if after < @head.trimmed { fail Trimmed { through: @head.trimmed } }
}

fn Published.check_covers(self, number: Size, is_resuming: Bool) {
  @check_has_lines_after(number)
  if number > @bookmark.end.transaction {
    fail NotYetDecoded { asked: number, decoded: @bookmark.end.transaction, is_resuming }
  }
}

// Gives transactions in order, and reads a batch only when it needs one. So a loop that leaves
// early reads no further.
pub type Lines {
  published: read Published,
  after: Size,
  offset: Size,
  end: Size,
  waiting: List<Transaction> = [],  // the rest of the last batch, backward
}

pub Lines is Iterator {
  fn next(edit self) -> Transaction? fails Damaged | io.Error {
    while @waiting.is_empty() and @offset < @end {
      var transactions = @published.read_batch(edit @offset).transactions
      transactions.retain(each => each.number > @after)
      transactions.reverse()
      @waiting = transactions
    }

    @waiting.pop()
  }
}

pub fn Published.lines_after(self, after: Size) -> Lines {
  @lines_until(after, @bookmark.end.feed_size)
}

fn Published.lines_until(self, after: Size, end: Size) -> Lines {
  @check_covers(after, is_resuming: true)
  Lines { published: self, after, offset: @offset_after(after), end }
}

// Passes on the same transactions as `lines_after`, but from the newest to the oldest. Returns the
// number of the line before them, or 0.
pub fn Published.read_back<E>(self, after: Size, visit: fn(Transaction) fails E) -> Size {
  claim if succeeds { @head.trimmed <= after and result <= after }

  @check_covers(after, is_resuming: false)
  var start: Size = max(@bookmark.end.last_batch, @head.start)
  while start < @bookmark.end.feed_size {
    var offset = start
    batch = @read_batch(edit offset)
    for _, transaction in reverse batch.transactions {
      if transaction.number <= after { return transaction.number }
      visit(transaction)
    }

    if start == @head.start { break }
    start = max(batch.previous, @head.start)
  }

  @head.trimmed
}

// The last line that's numbered `through` or lower, or the last that's been discarded if it's
// later.
pub fn Published.last_line(self, through: Size) -> Size {
  @read_back(max(through, @head.trimmed), _ => {})
}

// Moves `offset` past it.
fn Published.read_batch(self, edit offset: Size) -> Batch {
  frames.read_value<Batch>(@batches(), @label, edit offset, @shift)
}

fn Published.batches(self) -> read io.File {
  @file else panic("a feed that has a batch has a file")
}
