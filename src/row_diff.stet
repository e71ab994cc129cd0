// Works out which rows a transaction changed, from nothing but its pages before and after.
//
// A row can only differ if one of its cells does, and each cell names its row's head. So the cells
// that differ lead to every row that's worth reassembling, even if its key is on another page.
// - Tidying moves a cell's bytes but not its slot, so no cell differs, and no row is reassembled.
// - Relocation empties some cells and fills others, but both lead to the same key and value.
part proofs/row_diff

import ./change { Change, Table }
import ./images { Images, View }
import ./page
import ./rows { Address, Fragment, Pages }

data Version { images: read Images, view: View }

Version is Pages {
  fn page(self, number: u32) -> [u8] {
    claim result == @images.page(@view, number)

    @images.page(@view, number)
  }
}

// The net effect of the transaction that's open in these images.
pub fn changes(images: Images) -> List<Change> {
  // It's the difference between the whole tables, though only some of their rows are read.
  claim every before: Table {
    every after: Table {
      if has_tables(images, before, after) { change.is_difference(result, before, after) }
    }
  }

  // A row that's only been moved, or cut up differently, makes no event.
  claim every before: Table {
    every after: Table {
      if has_tables(images, before, after) {
        every event in result { before.get(event.key) != after.get(event.key) }
      }
    }
  }

  was = Version { images, view: :committed }
  now = Version { images, view: :working }
  heads = touched_heads(images)
  old_rows = rows_at(was, heads)
  new_rows = rows_at(now, heads)
  prove every before: Table {
    every after: Table {
      if was.holds(before) and now.holds(after) {
        every key: Text { explains(key, old_rows, new_rows, before, after) }
      }
    }
  } by {
    touched_rows_are_enough(was, now, heads, old_rows, new_rows, before, after)
  }

  change.net_effect(old_rows, new_rows)
}

fn touched_heads(images: Images) -> Set<Address> {
  claim every address: Address { is_noted(images, result, address) }

  var heads = Set<Address>()
  for number, now in images.working {
    invariant every address: Address { _rest.has(address.page) or is_noted(images, heads, address) }

    spec earlier = heads
    was = images.page(:committed, number)
    for slot in 0..max(page.slot_count(was), page.slot_count(now)) {
      invariant every head in earlier { heads.has(head) }
      invariant every address: Address {
        if address.page == number and address.slot < slot { is_noted(images, heads, address) }
      }

      old_cell = page.cell(was, slot)
      new_cell = page.cell(now, slot)
      if old_cell == new_cell { continue }
      if old_cell is some(cell) { _ = heads.add(Fragment.of(cell).head) }
      if new_cell is some(cell) { _ = heads.add(Fragment.of(cell).head) }
    }
  }

  heads
}

// An address that's a head in one version may be vacant, or part of another row, in the other.
fn rows_at(version: Version, heads: Set<Address>) -> Table {
  claim version.holds_at(heads, result)

  var found = Map<Text, Text>()
  for head in heads {
    invariant every row: Placed {
      if row.is_in(version) and heads.has(row.head) and not _rest.has(row.head) {
        found.get(row.key) == row.value
      }
    }

    proof rows_are_determined(version)
    if not rows.is_head(version, head) { continue }
    row = rows.reassemble(version, head)
    if found.has(row.key) { panic("no two rows have the same key") }
    found[row.key] = row.value
  }

  found
}

// What it means for pages to hold a table, in the claims' own terms.

spec fn has_tables(images: Images, before: Table, after: Table) -> Bool {
  Version { images, view: :committed }.holds(before)
    and Version { images, view: :working }.holds(after)
}

spec fn Version.has_row(self, head: Address, key: Text, value: Text) -> Bool {
  rows.has_row(self, head, key.bytes, value.bytes)
}

// These pages hold just the table's rows, each once, wherever they are and however they're cut up.
spec fn Version.holds(self, whole: Table) -> Bool {
  (every key, value in whole {
    any head: Address { @has_row(head, key, value) }
  })
    and (every row: Placed {
      if row.is_in(self) { whole.get(row.key) == row.value }
    })
    and every row: Placed {
      every other: Placed {
        if row.is_in(self) and other.is_in(self) and row.key == other.key { row.head == other.head }
      }
    }
}

data Placed { head: Address, key: Text, value: Text }

spec fn Placed.is_in(self, version: Version) -> Bool { version.has_row(@head, @key, @value) }
