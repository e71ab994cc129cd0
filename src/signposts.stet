// Signposts let a reader find its place in the feed without reading the lines that come after it.
//
// Each is a place where the feed once ended. They make trees, as the digits of a binary counter do.
// The bookmark lists the roots, and the feed lists a signpost's children at the very place that it
// names. So the lists are short, a search reads few of them, and none is ever changed. A trim needs
// no care either, since a search only goes to signposts that are beyond its number.

// Where the feed ends as of a transaction, and the table's digest then. A bookmark lacks that until
// it first moves, and the first builds never saved one.
pub data End { transaction: Size, feed_size: Size, last_batch: Size, digest: u64? }

// Its children are all between it and the signpost before it in its own list.
pub data Signpost { end: End, children: Size }

// Whether one has to go at `end`, before `adding` more bytes. That leaves about `spacing` bytes at
// most between two of them, or else a single batch.
pub fn is_due(roots: [Signpost], end: End, adding: Int, spacing: Size) -> Bool {
  since_last = end.feed_size - (roots.last()?.end.feed_size else 0)
  since_last > 0 and since_last + adding > spacing
}

// Adds a root, and returns those that become its children.
pub fn plant(edit roots: List<Signpost>, end: End) -> List<Signpost> {
  // No signpost is lost, and they stay in order.
  claim roots.last() == Signpost { end, children: result.size }
  claim roots[..roots.size - 1] + result == old roots

  var kept = roots.size
  while kept > 0 and roots[kept - 1].children == roots.size - kept { kept -= 1 }
  children = roots.split_off(kept)
  roots.push(Signpost { end, children: children.size })
  children
}

// The first signpost's place that's at or after transaction `number`.
pub fn find<E>(
  roots: [Signpost],
  number: Size,
  children_at: fn(End) -> List<Signpost> fails E,
) -> End? {
  claim if succeeds and result is some(end) { end.transaction >= number }

  var choices = copy roots, nearest: End? = none
  while choices.first_where(each => each.end.transaction >= number) is some(found) {
    nearest = found.end
    if found.children == 0 or found.end.transaction == number { break }
    choices = children_at(found.end)
  }

  nearest
}

test "a search finds the nearest of any number of signposts, and reads few lists" {
  var roots = List<Signpost>(), lists = List<List<Signpost>>()
  for count in 1..=128 {
    end = End { transaction: Size(count * 2), feed_size: lists.size, last_batch: 0, digest: 0 }
    lists.push(plant(edit roots, end))
    expect roots.size <= 7 and lists[count - 1].size <= 7

    for number in 1..=count * 2 + 1 {
      var reads = 0
      found = find(roots, Size(number), at => {
        reads += 1
        lists[at.feed_size]
      })

      expect found?.transaction == if number <= count * 2 { number.round_up(2) } else { none }
      expect reads <= 7
    }
  }
}
