// The byte changes to a page, which are all that the log ever says about rows.

pub data Patch { offset: Size, bytes: List<u8> }

// Changes that are this close share a patch, which takes less log than two would.
const merge_distance = 8

pub fn Patch.fits(self, page_size: Int) -> Bool { @offset + @bytes.size <= page_size }

// The byte at `at` after the patches, if it was `original` before them.
pub spec fn patched_byte(patches: [Patch], at: Int, original: u8) -> u8 {
  last = patches.last() else return original
  if last.offset <= at < last.offset + last.bytes.size { return last.bytes[at - last.offset] }
  patched_byte(patches[..patches.size - 1], at, original)
}

pub fn apply(edit page: [u8], patches: [Patch]) {
  claim every at in 0..page.size { page[at] == patched_byte(patches, at, (old page)[at]) }

  for patch in patches {
    page[patch.offset..patch.offset + patch.bytes.size].copy_from(patch.bytes)
  }
}

// Returns the patches that turn `was` into `now`.
pub fn between(was: [u8], now: [u8]) -> List<Patch> {
  require was.size == now.size
  claim every patch in result { patch.fits(now.size) }
  claim every at in 0..now.size { patched_byte(result, at, was[at]) == now[at] }

  var patches = List<Patch>(), done = 0
  while done < now.size {
    // The patches so far bring the page up to date as far as `done`, and leave the rest alone.
    invariant every at in 0..now.size {
      patched_byte(patches, at, was[at]) == if at < done { now[at] } else { was[at] }
    }

    start = done + was[done..].common_prefix(now[done..]).size
    if start == now.size { break }
    done = end_of_change(was, now, start)
    patches.push(Patch { offset: start, bytes: now[start..done].list() })
  }

  patches
}

fn end_of_change(was: [u8], now: [u8], start: Int) -> Int {
  require was.size == now.size, 0 <= start < now.size
  claim start < result <= now.size

  var end = start + 1
  for at in start + 1..now.size {
    if was[at] != now[at] { end = at + 1 } else if at - end >= merge_distance { break }
  }

  end
}

// Replaying what was logged for a page gives exactly that page.
pub fn replays_exactly(was: [u8], now: [u8]) -> Bool {
  require was.size == now.size
  claim result

  var page = was.list()
  apply(edit page, between(was, now))
  page == now
}
