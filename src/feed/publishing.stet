// Adds transactions to the feed.
//
// Batches are first synced to the feed file, and then published by saving the bookmark. Readers
// stop at the bookmark, and the next batch is written there. So a kill between the two steps leaves
// bytes that nobody has seen, and that the decoder replaces when it resumes.
part of feed

// Adds the transactions that were found between the bookmark and `position`, and moves it there.
pub fn Feed.publish(
  self,
  was: Bookmark,
  take transactions: List<Transaction>,
  position: Position,
  transaction: Size,
) -> Bookmark {
  // Nothing is published that the old bookmark covered, or that the new one doesn't.
  proved require are_in_order(transactions, was.end.transaction, transaction)

  // The bookmark that's saved is the one that was asked for, and the one that's returned.
  claim before Feed.save_bookmark(feed, saved) {
    identical(feed, self) and saved.position == position and saved.end.transaction == transaction
  }

  claim if succeeds {
    last Feed.save_bookmark(_, saved) returned _ and saved == result
  }

  // The bookmark never passes a transaction that isn't safely in the feed.
  claim before Feed.append(_, end, _, added) {
    end.feed_size == was.end.feed_size
      and end.last_batch == was.end.last_batch
      and added == old transactions
  }

  claim before Feed.save_bookmark(_, saved) {
    if (old transactions).is_empty() {
      saved.end.feed_size == was.end.feed_size and saved.end.last_batch == was.end.last_batch
    } else {
      last Feed.append returned end
        and saved.end.feed_size == end.feed_size
        and saved.end.last_batch == end.last_batch
    }
  }

  var end = was.end, roots = copy was.signposts
  if end.digest is none { end.digest = @open_at(copy was).digest() }
  if not transactions.is_empty() { end = @append(end, edit roots, transactions) }
  now = Bookmark { position, end: End { ..end, transaction }, signposts: roots }
  @save_bookmark(now)
  now
}

// The head is read in the turn, since until then a trim may replace the file.
fn Feed.append(
  self,
  was: End,
  edit roots: List<Signpost>,
  take transactions: List<Transaction>,
) -> End {
  claim before io.Folder.open_appender(path: path) { path == @path() }
  claim before Feed.read_front(_, file) {
    any io.Folder.open_appender(path: _) returned turn { identical(file, turn.file) }
  }

  claim before Feed.add_batch(_, _, shift, _, _, _) {
    last Feed.read_front returned front and shift == front.shift
  }

  // Each transaction is added once and in order, just after all that's been published.
  claim before in_batches(given, size) { given == old transactions and size == @batch_size }
  claim before Feed.add_batch(_, _, _, end, _, added) {
    last in_batches returned batches
      and added == batches[Feed.add_batch.calls.size]
      and if Feed.add_batch never called { end == was } else { last Feed.add_batch returned end }
  }

  claim if succeeds {
    last in_batches returned batches
      and Feed.add_batch.calls.size == batches.size
      and if batches.is_empty() { result == was } else { last Feed.add_batch returned result }
  }

  claim if succeeds { result.feed_size >= was.feed_size }
  claim if succeeds {
    after io.Appender.add(_, _) returned _ { io.Appender.sync returned _ }
  }

  var turn = @root.open_appender(@path())
  front = @read_front(turn.file)
  if front.head.trimmed > was.transaction { fail @stale_bookmark() }

  var end = was
  for done, batch in take in_batches(transactions, @batch_size) {
    invariant Feed.add_batch.calls.size == done
    invariant if done == 0 { end == was } else { last Feed.add_batch returned end }

    end = @add_batch(edit turn, front.shift, end, edit roots, batch)
  }

  turn.sync()
  end
}

// A reader takes in a whole batch, so each has at most `size` bytes of rows, or just one line.
fn in_batches(take transactions: List<Transaction>, size: Size) -> List<List<Transaction>> {
  claim result.flat_map(batch => batch) == old transactions
  claim every batch in result { fits(batch, size) }

  var batches = List<List<Transaction>>(), batch = List<Transaction>(), filled = 0
  for transaction in take transactions {
    invariant filled == batch.sum(each => each.size()) and (batch.size <= 1 or filled <= size)

    if not batch.is_empty() and filled + transaction.size() > size {
      batches.push(replace(edit batch, []))
      filled = 0
    }

    filled += transaction.size()
    batch.push(transaction)
  }

  if not batch.is_empty() { batches.push(batch) }
  batches
}

spec fn fits(batch: [Transaction], size: Int) -> Bool {
  batch.size == 1 or (batch.size > 1 and batch.sum(each => each.size()) <= size)
}

fn Feed.add_batch(
  self,
  edit turn: io.Appender,
  shift: Int,
  was: End,
  edit roots: List<Signpost>,
  take transactions: List<Transaction>,
) -> End {
  // The frames follow on from the feed's end, and from each other.
  claim before frames.add(_, label, offset, _, moved) {
    label == @batch_label()
      and moved == shift
      and if frames.add never called {
        offset == was.feed_size
      } else {
        last frames.add returned offset
      }
  }

  claim if succeeds { result.feed_size > was.feed_size }

  // The last has these lines, and any before it has none.
  claim if succeeds {
    last frames.add(_, _, offset, body, _) returned end
      and offset == result.last_batch
      and end == result.feed_size
      and bytes.spells(body, Batch { previous: was.last_batch, transactions: old transactions })
  }

  claim before frames.add(_, _, _, _, _) {
    every frames.add(_, _, _, body, _) returned _ {
      last signposts.plant returned children and bytes.spells(body, Batch {
        previous: was.last_batch,
        transactions: [],
        signposts: children,
      })
    }
  }

  var end = was
  for each in transactions {
    end.transaction = each.number
    end.digest = end.digest.map(digest => change.digest_after(digest, each.changes))
  }

  body = bytes.encode(Batch { previous: was.last_batch, transactions })

  if signposts.is_due(roots, was, body.size, @batch_size) {
    children = signposts.plant(edit roots, was)
    if not children.is_empty() {
      list = Batch { previous: was.last_batch, transactions: [], signposts: children }
      end.feed_size =
        frames.add(edit turn, @batch_label(), end.feed_size, bytes.encode(list), shift)
    }
  }

  end.last_batch = end.feed_size
  end.feed_size = frames.add(edit turn, @batch_label(), end.feed_size, body, shift)
  end
}

// Each is after transaction `after` and no later than `through`, and they're in order.
pub spec fn are_in_order(transactions: [Transaction], after: Int, through: Int) -> Bool {
  every i in 0..transactions.size {
    after < transactions[i].number <= through
      and every j in 0..i { transactions[j].number < transactions[i].number }
  }
}
