// Discards the front of the feed.
//
// The file is replaced, in one rename, with a head and then the batches that are left. Those keep
// their offsets, so the bookmark stays as it is, and the decoder needn't be told.
part of feed

fn Feed.draft_path(self) -> Text { "{@folder}/feed.draft" }

// Discards every line up to `line`, which has to be one. There may be only one trim at a time.
pub fn Feed.discard_through(self, published: Published, line: Size) {
  // Readers are told of just that line.
  claim before frames.of_value<Head>(_, _, head) { head.trimmed == line }

  var end = published.batch_to_resume_from(line)
  batch = published.read_batch(edit end)
  first = @rest_of_batch(batch, line, end)
  start = Size(end - first.size)
  head = Head { trimmed: line, digest: published.digest_as_of(line), start }
  @replace_front(
    published,
    end,
    frames.of_value(labels.feed_head(@id), 0, head) + first,
  ) catch io.Error(failure) {
    @remove_draft()  // It may have filled the disk.
    fail failure
  }
}

// The frame for what's left of a batch after `line`, if anything is. It ends where the whole one
// did.
fn Feed.rest_of_batch(self, batch: Batch, line: Size, end: Size) -> List<u8> {
  claim result.is_empty() == every each in batch.transactions { each.number <= line }
  claim result.is_empty()
    or (frames.parse(@batch_label(), Size(end - result.size), result) is some(body)
      and bytes.spells(body, Batch {
        previous: 0,
        transactions: batch.transactions.filter(each => each.number > line),
      }))

  kept = batch.transactions.filter(each => each.number > line)
  if kept.is_empty() { return [] }
  body = bytes.encode(Batch { previous: 0, transactions: kept })
  frames.encode(@batch_label(), Size(end - frames.header_size - body.size), body)
}

// Puts `front` in place of everything before the offset `end`.
fn Feed.replace_front(self, published: Published, end: Size, front: [u8]) {
  draft = @root.create_new(@draft_path(), replacing: @path())
  draft.add(front)

  // What's been published never changes, so the decoder can go on while that's copied.
  published_end = published.bookmark.end.feed_size
  published.batches().read_with(
    at: Size(end - published.shift),
    max_bytes: Size(published_end - end),
    chunk => draft.add(chunk),
  )
  draft.sync()

  // The rest is copied whether or not it's published, since the decoder may be about to do that.
  turn = @root.open_appender(@path())
  turn.file.read_with(at: Size(published_end - published.shift), chunk => draft.add(chunk))
  draft.close()
  @root.rename(@draft_path(), @path())
}

// A trim that was killed may have left one.
pub fn Feed.remove_draft(self) {
  claim before io.Folder.remove(_, removed, _) { removed == @draft_path() }

  @root.remove(@draft_path())
}
