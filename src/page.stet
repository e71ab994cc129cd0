// A slotted page, which holds cells of any size. A page of zeros is an empty one.
//
//     slot count | size of the cell area | slots ...    gap    ... cell area
//
// A slot has its cell's offset and size, and a size of 0 marks it as vacant. All four are 16-bit
// numbers. A cell keeps its slot for as long as it lives, even when tidying moves its bytes.
part proofs/page

const header_size = 4
const slot_size = 4

// Offsets have to fit in 16 bits, and the smallest page still has room for a useful cell.
pub type PageSize = Int where 64 <= it <= 32_768

// The size of the largest cell that an empty page can hold.
pub fn capacity(page_size: PageSize) -> Int { page_size - header_size - slot_size }

pub fn slot_count(page: [u8]) -> Int { page.load_le16(0) }

fn area_size(page: [u8]) -> Int { page.load_le16(2) }

fn slot_offset(slot: Int) -> Int { header_size + slot * slot_size }

fn cell_offset(page: [u8], slot: Int) -> Int { page.load_le16(slot_offset(slot)) }

fn cell_size(page: [u8], slot: Int) -> Int { page.load_le16(slot_offset(slot) + 2) }

fn set_number(edit page: [u8], at: Int, number: Int) {
  claim 0 <= at < page.size - 1 and number_at(page, at) == number
  claim every other in 0..page.size { at <= other < at + 2 or page[other] == (old page)[other] }
  claim every other: Int {
    at - 2 < other < at + 2 or number_at(page, other) == number_at(old page, other)
  }

  page.store_le16(at, u16(number))
}

fn set_slot(edit page: [u8], slot: Int, offset: Int, size: Int) {
  set_number(edit page, slot_offset(slot), offset)
  set_number(edit page, slot_offset(slot) + 2, size)
}

// Returns the lowest slot that has no cell, which may be one past the last.
fn vacant_slot(page: [u8]) -> Int {
  claim 0 <= result <= count_of(page) and not has_cell(page, result)

  for slot in 0..slot_count(page) {
    if cell_size(page, slot) == 0 { return slot }
  }

  slot_count(page)
}

pub fn cell(page: [u8], slot: Int) -> [u8]? {
  claim if slot >= 0 { result == cell_in(page, slot) }

  if slot >= slot_count(page) or cell_size(page, slot) == 0 { return none }
  offset = cell_offset(page, slot)
  page[offset..offset + cell_size(page, slot)]
}

// The size of the largest cell that `allocate` can make, counting what tidying would win back.
pub fn room(page: [u8]) -> Int {
  claim if vacant_slot(page) returns slot {
    result == max(
      page.size - 4 - 4 * max(count_of(page), slot + 1) - total_size(page, count_of(page)),
      0,
    )
  }

  var used = slot_offset(max(slot_count(page), vacant_slot(page) + 1))
  for slot in 0..slot_count(page) { used += cell_size(page, slot) }
  max(page.size - used, 0)
}

// Makes a cell for `overwrite` to fill, and returns its slot. Tidies the page if it has to.
pub fn allocate(edit page: [u8], size: Int) -> Int {
  require 0 < size <= room(page)
  claim not has_cell(old page, result)
  claim if is_sound(old page) {
    is_sound(page) and has_cell(page, result) and size_of(page, result) == size
  }

  claim if is_sound(old page) {
    every other: Int { other == result or has_same_cell(page, old page, other) }
  }

  slot = vacant_slot(page)
  count = max(slot_count(page), slot + 1)
  if slot_offset(count) + size + area_size(page) > page.size { tidy(edit page) }

  spec was = page
  prove if is_sound(old page) {
    is_sound(was) and 4 + 4 * count + size <= area_start(was) and not has_cell(was, slot)
  }

  area = area_size(page) + size
  set_number(edit page, 0, count)
  set_number(edit page, 2, area)
  set_slot(edit page, slot, page.size - area, size)
  prove if is_sound(old page) {
    is_sound(page) and every other: Int { other == slot or has_same_cell(page, was, other) }
  } by {
    adding_a_cell(page, was, slot)
  }

  slot
}

pub fn overwrite(edit page: [u8], slot: Int, contents: [u8]) {
  require contents.size == cell_size(page, slot)
  claim if is_sound(old page) and has_cell(old page, slot) {
    is_sound(page)
      and cell_in(page, slot) == contents
      and every other: Int { other == slot or has_same_cell(page, old page, other) }
  }

  offset = cell_offset(page, slot)
  page[offset..offset + contents.size].copy_from(contents)
}

// Frees a cell. Its bytes stay behind as a hole until the page is tidied.
pub fn release(edit page: [u8], slot: Int) {
  claim if is_sound(old page) and has_cell(old page, slot) {
    is_sound(page)
      and not has_cell(page, slot)
      and every other: Int { other == slot or has_same_cell(page, old page, other) }
  }

  set_slot(edit page, slot, 0, 0)
  var count = slot_count(page)
  while count > 0 and cell_size(page, count - 1) == 0 {
    invariant 0 <= count <= count_of(page)
    invariant every later in count..count_of(page) { size_of(page, later) == 0 }

    count -= 1
  }

  set_number(edit page, 0, count)
  proof smaller_total(page, old page, count)
  proof total_grows(old page, count, count_of(old page))
}

// Packs the cells against the end of the page, and clears the gap that this opens.
pub fn tidy(edit page: [u8]) {
  claim if is_sound(old page) {
    is_sound(page) and every slot: Int { has_same_cell(page, old page, slot) }
  }

  // No hole is left.
  claim if is_sound(old page) {
    count_of(page) == count_of(old page)
      and area_start(page) == page.size - total_size(old page, count_of(old page))
  }

  untidy = page.list()
  var offset = page.size
  for slot in 0..slot_count(untidy) {
    invariant offset == page.size - total_size(untidy, slot)
    invariant if is_sound(untidy) { is_packed(page, untidy, slot) }

    proof total_grows(untidy, slot + 1, count_of(untidy))
    spec was = page
    contents = cell(untidy, slot) else continue
    offset -= contents.size
    set_slot(edit page, slot, offset, contents.size)
    overwrite(edit page, slot, contents)
    prove if is_sound(untidy) { is_packed(page, untidy, slot + 1) } by {
      packing_a_cell(page, was, untidy, slot)
    }
  }

  page[slot_offset(slot_count(untidy))..offset].fill(0)
  set_number(edit page, 2, page.size - offset)
  proof same_total(page, untidy, count_of(untidy))
}

// The claims' own reading of a page, which shares nothing with the code above.

spec fn number_at(page: [u8], at: Int) -> Int {
  claim 0 <= result < 65_536

  if 0 <= at < page.size - 1 { page[at] + 256 * page[at + 1] } else { 0 }
}

spec fn count_of(page: [u8]) -> Int { number_at(page, 0) }
spec fn area_start(page: [u8]) -> Int { page.size - number_at(page, 2) }
spec fn start_of(page: [u8], slot: Int) -> Int { number_at(page, 4 + 4 * slot) }
spec fn size_of(page: [u8], slot: Int) -> Int { number_at(page, 6 + 4 * slot) }
spec fn end_of(page: [u8], slot: Int) -> Int { start_of(page, slot) + size_of(page, slot) }

pub spec fn has_cell(page: [u8], slot: Int) -> Bool {
  0 <= slot < count_of(page) and size_of(page, slot) > 0
}

pub spec fn cell_in(page: [u8], slot: Int) -> [u8]? {
  if not has_cell(page, slot) or end_of(page, slot) > page.size { return none }
  page[start_of(page, slot)..end_of(page, slot)]
}

// The bytes in the cells of the first `count` slots.
spec fn total_size(page: [u8], count: Int) -> Int {
  claim result >= 0

  if count <= 0 { 0 } else { total_size(page, count - 1) + size_of(page, count - 1) }
}

// The cells of the first `count` slots are between `start` and the page's end, and don't overlap.
spec fn are_apart(page: [u8], count: Int, start: Int) -> Bool {
  (every slot in 0..count {
    if size_of(page, slot) > 0 {
      start <= start_of(page, slot) and end_of(page, slot) <= page.size
    }
  })
    and every slot in 0..count {
      every other in 0..count {
        if slot != other and size_of(page, slot) > 0 and size_of(page, other) > 0 {
          end_of(page, slot) <= start_of(page, other) or end_of(page, other) <= start_of(page, slot)
        }
      }
    }
}

// A blank page is sound, and each edit above keeps a page so.
pub spec fn is_sound(page: [u8]) -> Bool {
  4 + 4 * count_of(page) <= area_start(page)
    and total_size(page, count_of(page)) <= page.size - area_start(page)
    and are_apart(page, count_of(page), area_start(page))
}

// The slot is vacant in both pages, or has the same bytes in both, wherever they are.
pub spec fn has_same_cell(page: [u8], other: [u8], slot: Int) -> Bool {
  cell_in(page, slot) == cell_in(other, slot)
}
