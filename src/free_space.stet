// Knows how much room each page has, and chooses a page for a new cell.
import sorted { SortedSet }

pub type FreeSpace {
  room_by_page: List<Int> = [],
  by_room: SortedSet<(Int, u32)> = SortedSet.new(),
}

pub fn FreeSpace.new() -> FreeSpace { FreeSpace {} }

pub fn FreeSpace.page_count(self) -> Int { @room_by_page.size }

// Pages have to be noted for the first time in order.
pub fn FreeSpace.note(edit self, page: u32, room: Int) {
  if page == @room_by_page.size {
    @room_by_page.push(room)
  } else {
    _ = @by_room.remove((replace(edit @room_by_page[page], room), page))
  }

  _ = @by_room.add((room, page))
}

// Returns the fullest page that has the room, or else the first one that has never been used.
pub fn FreeSpace.page_for(self, size: Int) -> u32 {
  (_, page) = @by_room.iter().at_least((size, 0)).first() else return u32(@room_by_page.size)
  page
}

test "the fullest page that fits is chosen" {
  var space = FreeSpace()
  for page, room in [50, 20, 30] { space.note(u32(page), room) }
  expect [20, 21, 31, 51].map(size => space.page_for(size)) == [1, 2, 0, 3]
  space.note(1, 60)
  expect [20, 51].map(size => space.page_for(size)) == [2, 1]
}
