// Why comparing the touched rows is as good as comparing the whole tables.
part of row_diff

// If the cell at this address differs, the rows that it was and is part of are among the heads.
spec fn is_noted(images: Images, heads: Set<Address>, address: Address) -> Bool {
  was = rows.cell_at(Version { images, view: :committed }, address)
  now = rows.cell_at(Version { images, view: :working }, address)
  was == now or every head: Address {
    if rows.belongs_to(was, head) or rows.belongs_to(now, head) { heads.has(head) }
  }
}

// `found` has just the rows that begin at these heads.
spec fn Version.holds_at(self, heads: Set<Address>, found: Table) -> Bool {
  (every key, value in found {
    any head in heads { @has_row(head, key, value) }
  })
    and every row: Placed {
      if row.is_in(self) and heads.has(row.head) { found.get(row.key) == row.value }
    }
}

proof fn rows_are_determined(version: Version) {
  claim every row: Placed {
    if row.is_in(version) { rows.belongs_to(rows.cell_at(version, row.head), row.head) }
  } by {
    rows.row_begins_at_a_head(version, row.head, row.key.bytes, row.value.bytes)
  }

  claim every row: Placed {
    every other: Placed {
      if row.is_in(version) and other.is_in(version) and row.head == other.head { row == other }
    }
  } by {
    // A chain has only one end, and its bytes split into a key and a value in only one way.
    rows.head_has_one_row(
      version, row.head, row.key.bytes, row.value.bytes, other.key.bytes, other.value.bytes,
    )
  }
}

// The touched rows tell the truth about this key, or else it's in neither and hasn't changed.
spec fn explains(key: Text, old_rows: Table, new_rows: Table, before: Table, after: Table) -> Bool {
  if old_rows.has(key) or new_rows.has(key) {
    old_rows.get(key) == before.get(key) and new_rows.get(key) == after.get(key)
  } else {
    before.get(key) == after.get(key)
  }
}

proof fn touched_rows_are_enough(
  was: Version,
  now: Version,
  heads: Set<Address>,
  old_rows: Table,
  new_rows: Table,
  before: Table,
  after: Table,
) {
  require every head: Address { heads.has(head) or rows.is_untouched(was, now, head) }
  require was.holds(before), was.holds_at(heads, old_rows)
  require now.holds(after), now.holds_at(heads, new_rows)
  claim every key: Text { explains(key, old_rows, new_rows, before, after) }

  prove every row: Placed {
    if row.is_in(was) and not heads.has(row.head) { row.is_in(now) }
  } by {
    rows.untouched_row_is_kept(was, now, row.head, row.key.bytes, row.value.bytes)
  }

  prove every row: Placed {
    if row.is_in(now) and not heads.has(row.head) { row.is_in(was) }
  } by {
    // The same argument, backward: an untouched row can't have appeared either.
    rows.untouched_row_is_kept(now, was, row.head, row.key.bytes, row.value.bytes)
  }
}
