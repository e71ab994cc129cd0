// Why each edit to a page leaves its other cells alone.
part of page

pub proof fn blank_page_is_sound(page: [u8]) {
  require page.size >= header_size, every byte in page { byte == 0 }
  claim is_sound(page) and every slot: Int { not has_cell(page, slot) }
}

proof fn same_total(page: [u8], was: [u8], count: Int) {
  claim if every slot in 0..count { size_of(page, slot) == size_of(was, slot) } {
    total_size(page, count) == total_size(was, count)
  }
}

proof fn smaller_total(page: [u8], was: [u8], count: Int) {
  claim if every slot in 0..count { size_of(page, slot) <= size_of(was, slot) } {
    total_size(page, count) <= total_size(was, count)
  }
}

proof fn total_with_one_change(page: [u8], was: [u8], count: Int, changed: Int) {
  require every slot in 0..count { slot == changed or size_of(page, slot) == size_of(was, slot) }
  claim total_size(page, count)
    == total_size(was, count)
      + if 0 <= changed < count { size_of(page, changed) - size_of(was, changed) } else { 0 }
}

proof fn total_grows(page: [u8], fewer: Int, count: Int) {
  claim if fewer <= count { total_size(page, fewer) <= total_size(page, count) }
}

// Among the first `count` slots, only this one may say something new.
spec fn keeps_other_slots(page: [u8], was: [u8], count: Int, slot: Int) -> Bool {
  every other in 0..count {
    other == slot
      or (start_of(page, other) == start_of(was, other)
        and size_of(page, other) == size_of(was, other))
  }
}

proof fn adding_a_cell(page: [u8], was: [u8], slot: Int) {
  require is_sound(was), page.size == was.size, 0 <= slot <= count_of(was), not has_cell(was, slot)
  require count_of(page) == max(count_of(was), slot + 1), 4 + 4 * count_of(page) <= area_start(page)
  require start_of(page, slot) == area_start(page), end_of(page, slot) == area_start(was)
  require keeps_other_slots(page, was, count_of(was), slot)
  require every at in area_start(was)..page.size { page[at] == was[at] }
  claim is_sound(page) and every other: Int { other == slot or has_same_cell(page, was, other) }

  total_with_one_change(page, was, count_of(was), slot)
}

// The first `done` cells have been copied to the end of the page, with no holes between them.
spec fn is_packed(page: [u8], untidy: [u8], done: Int) -> Bool {
  count_of(page) == count_of(untidy)
    and (every slot in 0..count_of(untidy) { size_of(page, slot) == size_of(untidy, slot) })
    and are_apart(page, done, page.size - total_size(untidy, done))
    and every slot in 0..done { has_same_cell(page, untidy, slot) }
}

proof fn packing_a_cell(page: [u8], was: [u8], untidy: [u8], slot: Int) {
  require is_packed(was, untidy, slot), page.size == was.size, count_of(page) == count_of(was)
  require has_cell(untidy, slot), has_same_cell(page, untidy, slot)
  require size_of(page, slot) == size_of(untidy, slot)
  require end_of(page, slot) == page.size - total_size(untidy, slot)
  require keeps_other_slots(page, was, count_of(was), slot)
  require every at in end_of(page, slot)..page.size { page[at] == was[at] }
  claim is_packed(page, untidy, slot + 1)
}
