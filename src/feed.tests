// The feed by itself, with batches so small that a few lines need several signposts.
import system { FakeDisk }

with Fs, Disk, FileInfo, FileControl = FakeDisk.new()

type Few = Int where 0 <= it <= 5
type BatchSize = Int where 1 <= it <= 200

// A commit inserts a row whose value is that many times 20 bytes, or else changes none.
type Commits = List<Few> where it.size <= 8
type Step = publish(Commits) | trim(back: Few)
type Steps = List<Step> where it.size <= 8

// Each line that was ever published, and the table as of each transaction from 0 on.
data Model {
  lines: List<Transaction> = [],
  tables: List<change.Table> = [Map()],
  trimmed: Size = 0,
}

fn empty_feed(root: io.Folder, batch_size: Size) -> Feed {
  root.make_folders("decoder")
  feed = Feed { root, folder: "decoder", id: 7, batch_size }
  feed.save_bookmark(Bookmark {})
  feed
}

fn Model.publish(edit self, feed: Feed, commits: [Few], filler: Str = "x") {
  var added = List<Transaction>()
  for size in commits {
    number = @tables.size
    var rows = copy @tables[number - 1]
    if size > 0 {
      (key, value) = ("m{number}", filler.repeat(size * 20))
      rows[key] = value
      added.push(Transaction { number, changes: [Change { key, before: none, after: value }] })
    }

    @tables.push(rows)
  }

  @lines.extend(added)
  _ = feed.publish(feed.bookmark(), added, Position {}, Size(@tables.size - 1))
}

fn Model.trim(edit self, feed: Feed, back: Few) {
  line = @lines.get(@lines.size - 1 - back) else return
  if line.number <= @trimmed { return }
  feed.discard_through(feed.open(), line.number)
  @trimmed = line.number
}

fn Model.mark(self, number: Size) -> Mark { Mark { digest: change.digest(@tables[number]) } }

fn Model.lines_after(self, after: Size) -> List<(Transaction, Mark?)> {
  @lines.filter(line => line.number > after).map(line => (line, @mark(line.number)))
}

fn resumed(feed: Feed, after: Size, saved: Mark?) -> List<(Transaction, Mark?)> {
  feed.open().resume(after, saved, wants_marks: true).list()
}

fn Model.check(self, feed: Feed) {
  for after in 0..@trimmed {
    expect resumed(feed, after, @mark(after)) fails Trimmed { .. }
  }

  for after in @trimmed..@tables.size {
    expect resumed(feed, after, @mark(after)) == @lines_after(after)
    expect resumed(feed, after, Mark { digest: @mark(after).digest ^ 1 }) fails WrongMark { .. }

    var backward = List<Transaction>()
    _ = feed.open().read_back(after, line => backward.push(line))
    expect backward.reversed() == @lines_after(after).map(each => each.0)
  }

  expect resumed(feed, @tables.size, none) fails NotYetDecoded { .. }
}

test "from any number, the lines and marks are a model's, whatever was published and trimmed" (
  batch_size: BatchSize,
  before_signposts: Commits,
  steps: Steps,
) {
  root = io.Folder.open_to_edit(".")
  feed = empty_feed(root, batch_size)
  var model = Model {}
  for size in before_signposts {
    model.publish(Feed { ..feed, batch_size: Size.largest() }, [size])
  }

  for step in steps {
    match step {
      :publish(commits) => model.publish(feed, commits)
      :trim(back) => model.trim(feed, back)
    }

    model.check(feed)
  }
}

const nine_lines: List<Few> = [1, 1, 0, 1, 1, 1, 1, 1, 1, 1]

test "after any byte of a feed with signposts is changed, a reader is right or reports it" {
  root = io.Folder.open_to_edit(".")
  feed = empty_feed(root, 1)
  var model = Model {}
  model.publish(feed, nine_lines)
  model.trim(feed, each(0, 5))
  whole = copy Fs.files["decoder/feed"]
  for at in 0..whole.size {
    Fs.files["decoder/feed"] = whole
    Fs.files["decoder/feed"][at] ^= 0x10
    var reports = 0
    for after in model.trimmed..model.tables.size {
      found = resumed(feed, after, model.mark(after)) catch Damaged(_) {
        reports += 1
        continue
      }

      expect found == model.lines_after(after)
    }

    expect reports > 0
  }
}

test "lines from another copy of the store never bring a consumer to the end unnoticed" {
  root = io.Folder.open_to_edit(".")
  var other = Model {}, model = Model {}
  other.publish(empty_feed(root, 1), nine_lines, "y")
  other_lines = copy Fs.files["decoder/feed"]
  feed = empty_feed(root, 1)
  model.publish(feed, nine_lines)

  Fs.files["decoder/feed"] = other_lines
  after = each(0..10)
  expect resumed(feed, after, each(model.mark(after), other.mark(after))) fails _
}
