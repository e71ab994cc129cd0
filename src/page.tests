type Step = add(size: u8) | remove(slot: u8) | tidy_up

fn blank() -> List<u8> { List.filled(64, u8(0)) }

test "a page holds what a plain map of its slots does" (steps: List<Step>) {
  var page = blank(), model = Map<Int, List<u8>>()
  for turn, step in steps {
    match step {
      :add(wanted) => if room(page) > 0 {
        contents = List.filled(min(Int(wanted) % 24 + 1, room(page)), u8(turn % 255 + 1))
        slot = allocate(edit page, contents.size)
        overwrite(edit page, slot, contents)
        expect not model.has(slot)
        model[slot] = contents
      }
      :remove(choice) => if not model.is_empty() {
        slot = model.keys()[Int(choice) % model.size]
        release(edit page, slot)
        _ = model.swap_remove(slot)
      }
      :tidy_up => tidy(edit page)
    }

    for slot in 0..16 { expect cell(page, slot)?.list() == model.get(slot)?.list() }
    if model.is_empty() { expect room(page) == capacity(64) }
  }
}

test "a cell that only fits across two holes makes the page tidy itself" {
  var page = blank()
  for letter in "abc".bytes {
    slot = allocate(edit page, 16)
    overwrite(edit page, slot, List.filled(16, letter))
  }

  expect room(page) == 0
  release(edit page, 0)
  release(edit page, 2)
  expect room(page) == 36
  expect allocate(edit page, 36) == 0
  overwrite(edit page, 0, List.filled(36, u8('d')))
  expect cell(page, 1)?.list() == List.filled(16, u8('b'))
}
