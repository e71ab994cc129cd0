// Works out the table's mark as of any transaction, and checks the one that a consumer has saved.
part of feed

// Its mark isn't the table's as of that transaction, or the feed no longer reaches that far.
pub data WrongMark { asked: Size, decoded: Size }

// The digest of the table that the feed leads to. The first builds didn't save it.
pub fn Published.digest(self) -> u64 {
  @bookmark.digest else (@head.digest +% @digest_change(@head.trimmed))
}

// Reads as `read` does, with the table's mark after each transaction. If the reader has `saved` a
// mark, it gets nothing unless that's the table's as of `after`.
pub fn Published.read_with_marks<E>(
  self,
  after: Size,
  saved: Mark?,
  visit: fn(Transaction, Mark) fails E,
) {
  // A mark that's right isn't refused.
  claim if fails WrongMark(_) {
    saved is some(mark)
      and (after > @bookmark.transaction
        or (last Published.digest_as_of(number: after) returned found and found != mark.digest))
  }

  @check_has_lines_after(after)
  wrong_mark = WrongMark { asked: after, decoded: @bookmark.transaction }
  if saved is not none and after > @bookmark.transaction { fail wrong_mark }
  var digest = @digest_as_of(after)
  if saved is some(mark) and mark.digest != digest { fail wrong_mark }

  @read(after, transaction => {
    digest = change.digest_after(digest, transaction.changes)
    visit(transaction, Mark { digest })
  })

  // The mark was only checked against a signpost, so this is what ties it to the decoded table.
  if @bookmark.digest is some(decoded) and decoded != digest {
    fail Damaged { file: @batches().name, problem: "its lines don't lead to the decoded table" }
  }
}

// Takes what has changed since then off the next signpost's digest, or else the bookmark's.
fn Published.digest_as_of(self, number: Size) -> u64 {
  if number == @head.trimmed { return @head.digest }
  end = @signpost_for(number) else return @digest() -% @digest_change(number)

  var sum: u64 = 0
  @read_until(number, end.feed_size, each => { sum = change.digest_after(sum, each.changes) })
  end.digest -% sum
}

// What the transactions after `after` have added to the digest.
fn Published.digest_change(self, after: Size) -> u64 {
  var sum: u64 = 0
  @read(after, transaction => { sum = change.digest_after(sum, transaction.changes) })
  sum
}
