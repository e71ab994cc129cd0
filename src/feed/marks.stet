// Works out the table's mark as of any transaction, and checks the one that a consumer has saved.
part of feed

// Its mark isn't the table's as of that transaction, or the feed no longer reaches that far.
pub data WrongMark { asked: Size, decoded: Size }

// The digest of the table that the feed leads to.
pub fn Published.digest(self) -> u64 { @digest_at(@bookmark.end) }

fn Published.digest_at(self, end: End) -> u64 {
  end.digest else (@head.digest +% @digest_change(@head.trimmed, end))
}

// A consumer's lines, each with the table's mark after it if marks were asked for.
pub type Resumed { lines: Lines, digest: u64? }

pub Resumed is Iterator {
  fn next(edit self) -> (Transaction, Mark?)? fails Damaged | io.Error {
    transaction = @lines.next() else {
      if @digest is some(digest) { @lines.published.check_ends_with(digest) }
      return none
    }

    @digest = @digest.map(digest => change.digest_after(digest, transaction.changes))
    (transaction, @digest.map(digest => Mark { digest }))
  }
}

// A consumer that has `saved` a mark gets nothing unless that's the table's as of `after`, and then
// always gets marks.
pub fn Published.resume(self, after: Size, saved: Mark?, wants_marks: Bool = false) -> Resumed {
  // A mark that's right isn't refused.
  claim if fails WrongMark(_) {
    saved is some(mark)
      and (after > @bookmark.end.transaction
        or (last Published.digest_as_of(number: after) returned found and found != mark.digest))
  }

  if saved is none and not wants_marks {
    return Resumed { lines: @lines_after(after), digest: none }
  }

  @check_has_lines_after(after)
  wrong_mark = WrongMark { asked: after, decoded: @bookmark.end.transaction }
  if saved is not none and after > @bookmark.end.transaction { fail wrong_mark }
  digest = @digest_as_of(after)
  if saved is some(mark) and mark.digest != digest { fail wrong_mark }
  Resumed { lines: @lines_after(after), digest }
}

// A mark is only checked against a signpost, so this is what ties it to the decoded table.
fn Published.check_ends_with(self, digest: u64) {
  if @bookmark.end.digest is some(decoded) and decoded != digest {
    fail Damaged { file: @batches().name, problem: "its lines don't lead to the decoded table" }
  }
}

// Takes what has changed since then off the digest at the nearest end.
fn Published.digest_as_of(self, number: Size) -> u64 {
  if number == @head.trimmed { return @head.digest }
  end = @nearest_end(number)
  @digest_at(end) -% @digest_change(number, end)
}

// What the lines from just after `after` to `end` add to the digest.
fn Published.digest_change(self, after: Size, end: End) -> u64 {
  var sum: u64 = 0
  for each in @lines_until(after, end.feed_size) { sum = change.digest_after(sum, each.changes) }
  sum
}
