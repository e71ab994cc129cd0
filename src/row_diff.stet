// Works out which rows a transaction changed, from nothing but its pages before and after.
//
// A row can only differ if one of its cells does, and each cell names its row's head. So the cells
// that differ lead to every row that's worth reassembling, even if its key is on another page.
// - Tidying moves a cell's bytes but not its slot, so no cell differs, and no row is reassembled.
// - Relocation empties some cells and fills others, but both lead to the same key and value.
import ./change { Change, Table }
import ./images { Images, View }
import ./page
import ./rows { Address, Fragment, Pages }

data Version { images: read Images, view: View }

Version is Pages {
  fn page(self, number: u32) -> [u8] { @images.page(@view, number) }
}

// The net effect of the transaction that's open in these images.
pub fn changes(images: Images) -> List<Change> {
  heads = touched_heads(images)
  change.net_effect(
    rows_at(Version { images, view: :committed }, heads),
    rows_at(Version { images, view: :working }, heads),
  )
}

fn touched_heads(images: Images) -> Set<Address> {
  var heads = Set<Address>()
  for number, now in images.working {
    was = images.page(:committed, number)
    for slot in 0..max(page.slot_count(was), page.slot_count(now)) {
      old_cell = page.cell(was, slot)
      new_cell = page.cell(now, slot)
      if old_cell == new_cell { continue }
      if old_cell is some(cell) { _ = heads.add(Fragment.of(cell).head) }
      if new_cell is some(cell) { _ = heads.add(Fragment.of(cell).head) }
    }
  }

  heads
}

// An address that's a head in one version may be vacant, or part of another row, in the other.
fn rows_at(version: Version, heads: Set<Address>) -> Table {
  var found = Map<Text, Text>()
  for head in heads {
    if not rows.is_head(version, head) { continue }
    row = rows.reassemble(version, head)
    if found.has(row.key) { panic("no two rows have the same key") }
    found[row.key] = row.value
  }

  found
}
