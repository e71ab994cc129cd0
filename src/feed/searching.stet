// Finds a reader's place in the feed, without reading the lines that are far from it.
part of feed

// `number` has to be above the trim.
fn Published.signpost_for(self, number: Size) -> End? {
  signposts.find(@bookmark.signposts, number, end => {
    var offset = end.feed_size
    @read_batch(edit offset).signposts
  })
}

// The next signpost's place, or else the bookmark's.
fn Published.nearest_end(self, number: Size) -> End { @signpost_for(number) else @bookmark.end }

// Every line after `after` is at this offset or beyond it.
fn Published.offset_after(self, after: Size) -> Size {
  if after == @head.trimmed { return @head.start }
  if @signpost_for(after) is some(end) and end.transaction == after { return end.feed_size }
  @batch_to_resume_from(after)
}

// This only walks far among lines that were decoded before there were signposts.
fn Published.batch_to_resume_from(self, after: Size) -> Size {
  var start = @nearest_end(after).last_batch
  while start > @head.start {
    var offset = start
    batch = @read_batch(edit offset)
    if batch.transactions[0].number <= after { break }
    start = batch.previous
  }

  max(start, @head.start)
}
