fn writing(page: u32, offset: Size, text: Str, outcome: Outcome) -> Record {
  Record { changes: [PageChange { page, patches: [Patch { offset, bytes: text.bytes }] }], outcome }
}

fn Images.follow(edit self, record: Record) {
  @stage(record.changes)
  @conclude(record.outcome)
}

test "a transaction's records show in the committed pages only at its commit" {
  var images = Images(64)
  images.follow(writing(2, 0, "a", :unfinished))
  expect images.page(:working, 2)[0] == 'a' and images.page(:committed, 2)[0] == 0

  images.follow(writing(2, 1, "b", :commit(1)))
  expect images.transaction == 1 and images.page(:committed, 2).starts_with("ab")
  expect images.page(:committed, 1) == List.filled(64, u8(0))
}

test "a later commit doesn't bring back what was rolled back" {
  var images = Images(64)
  images.follow(writing(0, 0, "a", :unfinished))
  images.follow(writing(0, 1, "b", :rollback))
  images.follow(writing(0, 2, "c", :commit(1)))
  expect images.page(:committed, 0)[..3] == [0, 0, 'c']
}

test "a record can't skip or repeat a commit, or write outside its page" {
  images = Images(64, 5)
  expect images.accepts(writing(0, 63, "a", :commit(6)))
  expect not images.accepts(writing(0, 64, "a", :commit(6)))
  expect not images.accepts(writing(0, 0, "a", :commit(each(5, 7))))
}
