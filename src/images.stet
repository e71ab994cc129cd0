// Page images that follow the log. The store and the decoder each have their own.
import bytes { Bytes }
import ./page { PageSize }
import ./patch { Patch }

pub data PageChange { page: u32, patches: List<Patch> }

// Commits are numbered from 1, with no gaps.
pub type Outcome = unfinished | commit(transaction: Size) | rollback

// One entry in the log. A large transaction has several, and all but its last are unfinished.
pub data Record { changes: List<PageChange>, outcome: Outcome }
pub Record is Bytes { is_saved = true }

// The pages without, or with, the work of the transaction that's still open.
pub type View = committed | working

// Pages that were never written read as blank.
pub type Images {
  pub readonly page_size: PageSize,
  pub readonly transaction: Size,  // the last one that was committed
  pub readonly committed: List<List<u8>>,
  pub readonly working: Map<u32, List<u8>> = Map(),  // just what the open transaction has changed
  blank: List<u8>,
}

pub fn Images.new(
  page_size: PageSize,
  transaction: Size = 0,
  take pages: List<List<u8>> = [],
) -> Images {
  Images { page_size, transaction, committed: pages, blank: List.filled(page_size, u8(0)) }
}

pub fn Images.page(self, view: View, number: u32) -> [u8] {
  if view is :working and @working.get(number) is some(changed) { return changed }
  if number < @committed.size { @committed[number] } else { @blank }
}

// Whether the record can be the next one in the log.
pub fn Images.accepts(self, record: Record) -> Bool {
  if record.outcome is :commit(transaction) and transaction != @transaction + 1 { return false }
  record.changes.all(change => change.patches.all(each => each.fits(@page_size)))
}

// A record is taken in by `stage` and then `conclude`. Between them, both views can be compared.
pub fn Images.stage(edit self, changes: [PageChange]) {
  claim @committed == old @committed and @transaction == old @transaction

  for change in changes {
    if not @working.has(change.page) {
      @working[change.page] = @page(:committed, change.page).list()
    }

    patch.apply(edit @working[change.page], change.patches)
  }
}

pub fn Images.conclude(edit self, outcome: Outcome) {
  // Only a commit changes the committed pages, and a rollback leaves nothing for a later one.
  claim if outcome is not :commit(_) {
    @committed == old @committed and @transaction == old @transaction
  }

  claim if outcome is not :unfinished { @working.is_empty() }

  match outcome {
    :unfinished => {}
    :rollback => @working = Map()
    :commit(transaction) => {
      for number, contents in take replace(edit @working, Map()) {
        if number >= @committed.size { @committed.grow_to(Int(number) + 1, @blank) }
        @committed[number] = contents
      }

      @transaction = transaction
    }
  }
}
