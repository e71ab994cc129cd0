// Page images that follow the log. The store and the decoder each have their own.
import bytes { Bytes }
import ./page { PageSize }
import ./patch { Patch }

pub data PageChange { page: u32, patches: List<Patch> }

// Commits are numbered from 1, with no gaps.
pub type Outcome = unfinished | commit(transaction: Size) | rollback

// One entry in the log. A large transaction has several, and all but its last are unfinished.
pub data Record { changes: List<PageChange>, outcome: Outcome }
pub Record is Bytes { is_saved = true }

// The pages without, or with, the work of the transaction that's still open.
pub type View = committed | working

// Pages that were never written read as blank.
pub type Images {
  pub readonly page_size: PageSize,
  pub readonly transaction: Size,  // the last one that was committed
  pub readonly committed: List<List<u8>>,
  pub readonly working: Map<u32, List<u8>> = Map(),  // just what the open transaction has changed
  blank: List<u8>,
}
  claim @blank.size == @page_size and every byte in @blank { byte == 0 }
  claim every contents in @committed { contents.size == @page_size }
  claim every _, contents in @working { contents.size == @page_size }

pub fn Images.new(
  page_size: PageSize,
  transaction: Size = 0,
  take pages: List<List<u8>> = [],
) -> Images {
  proved require every contents in pages { contents.size == page_size }

  Images { page_size, transaction, committed: pages, blank: List.filled(page_size, u8(0)) }
}

pub fn Images.page(self, view: View, number: u32) -> [u8] {
  claim result.size == @page_size

  // The committed view shows nothing of the open transaction.
  claim if view is :committed or not @working.has(number) {
    if number < @committed.size {
      result == @committed[number]
    } else {
      every byte in result { byte == 0 }
    }
  } else {
    result == @working[number]
  }

  if view is :working and @working.get(number) is some(changed) { return changed }
  if number < @committed.size { @committed[number] } else { @blank }
}

// Whether the record can be the next one in the log.
pub fn Images.accepts(self, record: Record) -> Bool {
  if record.outcome is :commit(transaction) and transaction != @transaction + 1 { return false }
  record.changes.all(change => change.patches.all(each => each.fits(@page_size)))
}

// The byte at `at` of page `number` after the changes, if it was `original` before them.
pub spec fn changed_byte(changes: [PageChange], number: u32, at: Int, original: u8) -> u8 {
  last = changes.last() else return original
  earlier = changed_byte(changes[..changes.size - 1], number, at, original)
  if last.page == number { patch.patched_byte(last.patches, at, earlier) } else { earlier }
}

pub proof fn empty_changes_do_nothing(changes: [PageChange]) {
  claim every number: u32 {
    every at: Int {
      every original: u8 {
        changed_byte(changes.filter(change => not change.patches.is_empty()), number, at, original)
          == changed_byte(changes, number, at, original)
      }
    }
  }

  if not changes.is_empty() { empty_changes_do_nothing(changes[..changes.size - 1]) }
}

// The working pages are the earlier ones with just these changes.
pub spec fn Images.is_changed_from(self, earlier: Images, changes: [PageChange]) -> Bool {
  @page_size == earlier.page_size and every number: u32 {
    every at in 0..@page_size {
      @page(:working, number)[at]
        == changed_byte(changes, number, at, earlier.page(:working, number)[at])
    }
  }
}

// A record is taken in by `stage` and then `conclude`. Between them, both views can be compared.
pub fn Images.stage(edit self, changes: [PageChange]) {
  claim @committed == old @committed and @transaction == old @transaction
  claim @is_changed_from(old self, changes)

  for change in changes {
    invariant every _, contents in @working { contents.size == @page_size }

    if not @working.has(change.page) {
      @working[change.page] = @page(:committed, change.page).list()
    }

    patch.apply(edit @working[change.page], change.patches)
  }
}

pub fn Images.conclude(edit self, outcome: Outcome) {
  // Only a commit changes the committed pages, and a rollback leaves nothing for a later one.
  claim if outcome is not :commit(_) {
    @committed == old @committed and @transaction == old @transaction
  }

  claim if outcome is not :unfinished { @working.is_empty() }
  claim if outcome is :unfinished { identical(self, old self) }

  // A commit makes the working pages the committed ones.
  claim if outcome is :commit(transaction) {
    @transaction == transaction and every number: u32 {
      @page(:committed, number) == (old self).page(:working, number)
    }
  }

  match outcome {
    :unfinished => {}
    :rollback => @working = Map()
    :commit(transaction) => {
      numbers = @working.keys()
      for done, number in numbers {
        invariant every other: u32 { @page(:working, other) == (old self).page(:working, other) }
        invariant every other: u32 {
          if @working.has(other) { numbers[done..].has(other) }
        }

        @commit_page(number)
      }

      @working = Map()  // It's empty by now, but may be large.
      @transaction = transaction
    }
  }
}

fn Images.commit_page(edit self, number: u32) {
  claim every other: u32 { @page(:working, other) == (old self).page(:working, other) }
  claim every other: u32 {
    @working.has(other) == ((old @working).has(other) and other != number)
  }

  contents = @working.swap_remove(number) else panic("the page has been changed")
  if number >= @committed.size { @committed.grow_to(Int(number) + 1, @blank) }
  @committed[number] = contents
}
