// A slotted page, which holds cells of any size. A page of zeros is an empty one.
//
//     slot count | size of the cell area | slots ...    gap    ... cell area
//
// A slot has its cell's offset and size, and a size of 0 marks it as vacant. All four are 16-bit
// numbers. A cell keeps its slot for as long as it lives, even when tidying moves its bytes.

const header_size = 4
const slot_size = 4

// Offsets have to fit in 16 bits, and the smallest page still has room for a useful cell.
pub type PageSize = Int where 64 <= it <= 32_768

// The size of the largest cell that an empty page can hold.
pub fn capacity(page_size: PageSize) -> Int { page_size - header_size - slot_size }

pub fn slot_count(page: [u8]) -> Int { page.load_le16(0) }

fn area_size(page: [u8]) -> Int { page.load_le16(2) }

fn slot_offset(slot: Int) -> Int { header_size + slot * slot_size }

fn cell_offset(page: [u8], slot: Int) -> Int { page.load_le16(slot_offset(slot)) }

fn cell_size(page: [u8], slot: Int) -> Int { page.load_le16(slot_offset(slot) + 2) }

fn set_slot(edit page: [u8], slot: Int, offset: Int, size: Int) {
  page.store_le16(slot_offset(slot), u16(offset))
  page.store_le16(slot_offset(slot) + 2, u16(size))
}

// Returns the lowest slot that has no cell, which may be one past the last.
fn vacant_slot(page: [u8]) -> Int {
  for slot in 0..slot_count(page) {
    if cell_size(page, slot) == 0 { return slot }
  }

  slot_count(page)
}

pub fn cell(page: [u8], slot: Int) -> [u8]? {
  if slot >= slot_count(page) or cell_size(page, slot) == 0 { return none }
  offset = cell_offset(page, slot)
  page[offset..offset + cell_size(page, slot)]
}

// The size of the largest cell that `allocate` can make, counting what tidying would win back.
pub fn room(page: [u8]) -> Int {
  var used = slot_offset(max(slot_count(page), vacant_slot(page) + 1))
  for slot in 0..slot_count(page) { used += cell_size(page, slot) }
  max(page.size - used, 0)
}

// Makes a cell for `overwrite` to fill, and returns its slot. Tidies the page if it has to.
pub fn allocate(edit page: [u8], size: Int) -> Int {
  require 0 < size <= room(page)

  slot = vacant_slot(page)
  count = max(slot_count(page), slot + 1)
  if slot_offset(count) + size + area_size(page) > page.size { tidy(edit page) }

  area = area_size(page) + size
  page.store_le16(0, u16(count))
  page.store_le16(2, u16(area))
  set_slot(edit page, slot, page.size - area, size)
  slot
}

pub fn overwrite(edit page: [u8], slot: Int, contents: [u8]) {
  require contents.size == cell_size(page, slot)

  offset = cell_offset(page, slot)
  page[offset..offset + contents.size].copy_from(contents)
}

// Frees a cell. Its bytes stay behind as a hole until the page is tidied.
pub fn release(edit page: [u8], slot: Int) {
  set_slot(edit page, slot, 0, 0)
  var count = slot_count(page)
  while count > 0 and cell_size(page, count - 1) == 0 { count -= 1 }
  page.store_le16(0, u16(count))
}

// Packs the cells against the end of the page, and clears the gap that this opens.
pub fn tidy(edit page: [u8]) {
  untidy = page.list()
  var offset = page.size
  for slot in 0..slot_count(untidy) {
    contents = cell(untidy, slot) else continue
    offset -= contents.size
    set_slot(edit page, slot, offset, contents.size)
    overwrite(edit page, slot, contents)
  }

  page[slot_offset(slot_count(untidy))..offset].fill(0)
  page.store_le16(2, u16(page.size - offset))
}
