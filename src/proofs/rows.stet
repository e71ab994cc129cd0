// Why a row depends on nothing but the cells that name its head.
part of rows

pub proof fn row_begins_at_a_head(pages: any Pages, head: Address, key: [u8], value: [u8]) {
  claim if has_row(pages, head, key, value) { belongs_to(cell_at(pages, head), head) }

  prove link(pages, head, 0) == head
}

pub proof fn head_has_one_row(
  pages: any Pages,
  head: Address,
  key: [u8],
  value: [u8],
  other_key: [u8],
  other_value: [u8],
) {
  claim if has_row(pages, head, key, value) and has_row(pages, head, other_key, other_value) {
    key == other_key and value == other_value
  }
}

// No cell that names this head, before or after, is different.
pub spec fn is_untouched<P: Pages>(was: P, now: P, head: Address) -> Bool {
  every address: Address {
    if belongs_to(cell_at(was, address), head) or belongs_to(cell_at(now, address), head) {
      cell_at(was, address) == cell_at(now, address)
    }
  }
}

proof fn untouched_chain<P: Pages>(was: P, now: P, head: Address, count: Int) {
  require is_untouched(was, now, head), goes_on(was, head, count)
  claim link(now, head, count) == link(was, head, count)
    and joined(now, head, count) == joined(was, head, count)
  claim goes_on(now, head, count)

  if count > 0 { untouched_chain(was, now, head, count - 1) }
}

pub proof fn untouched_row_is_kept<P: Pages>(
  was: P,
  now: P,
  head: Address,
  key: [u8],
  value: [u8],
) {
  require is_untouched(was, now, head), has_row(was, head, key, value)
  claim has_row(now, head, key, value)

  prove every last: Last {
    if ends_at(was, head, last.index) {
      ends_at(now, head, last.index)
        and joined(now, head, last.index + 1) == joined(was, head, last.index + 1)
    }
  } by {
    untouched_chain(was, now, head, last.index)
  }
}
