// The store's table in memory. It turns work on rows into log records that hold only byte changes.
import ./free_space { FreeSpace }
import ./images { Images, Outcome, PageChange, Record, changed_byte, empty_changes_do_nothing }
import ./page
import ./patch
import ./rows { Address, Fragment, Pages }

pub type Heap {
  pub readonly images: Images,        // the pages as the records so far describe them
  dirty: Map<u32, List<u8>> = Map(),  // pages that have been edited since the last record
  heads: Map<Text, Address> = Map(),
  heads_to_restore: Map<Text, Address?> = Map(),  // what a rollback has to put back in `heads`
  space: FreeSpace = FreeSpace(),
}

Heap is Pages {
  fn page(self, number: u32) -> [u8] {
    if @dirty.get(number) is some(edited) { edited } else { @images.page(:working, number) }
  }
}

// Takes up the committed pages, and abandons any transaction that's open in them.
pub fn Heap.new(take images: Images) -> Heap {
  claim result.images.committed == old images.committed and result.images.working.is_empty()

  images.conclude(:rollback)
  var heap = Heap { images }
  for index in 0..heap.images.committed.size {
    number = u32(index)
    heap.note_room(number)
    for head in rows.heads_on(heap, number) { heap.heads[rows.reassemble(heap, head).key] = head }
  }

  heap
}

pub fn Heap.get(self, key: Str) -> Text? { rows.reassemble(self, try @heads.get(key)).value }

pub fn Heap.row_count(self) -> Int { @heads.size }

pub fn Heap.sorted_keys(self) -> List<Text> { @heads.keys().sorted() }

pub fn Heap.table(self) -> Map<Text, Text> {
  var all = Map<Text, Text>()
  for key, head in @heads { all[key] = rows.reassemble(self, head).value }
  all
}

pub fn Heap.dirty_bytes(self) -> Int { @dirty.size * @images.page_size }

// A row that keeps its size is changed where it is. Any other is written afresh, wherever it fits.
pub fn Heap.put(edit self, key: Str, value: Str) {
  encoded = rows.encode(key, value)
  old_pieces = if @heads.get(key) is some(head) { @pieces(head) } else { [] }
  if old_pieces.sum(piece => piece.size) == encoded.size { return @fill(old_pieces, encoded) }

  @release(old_pieces)
  @place(key, encoded)
}

pub fn Heap.delete(edit self, key: Str) {
  @release(@pieces(@heads.get(key) else return))
  @set_head(key, none)
}

// The new place is chosen before the old one is freed, so the row really does move.
pub fn Heap.relocate(edit self, key: Str) {
  value = @get(key) else return
  old_pieces = @pieces(@heads[key])
  @place(key, rows.encode(key, value))
  @release(old_pieces)
}

pub fn Heap.page_count(self) -> Int { @space.page_count() }

pub fn Heap.tidy(edit self, number: u32) {
  @edit_page(number, contents => page.tidy(edit contents))
}

// Returns the log record for all the edits since the last one, and acts on its outcome.
pub fn Heap.next_record(edit self, outcome: Outcome) -> Record {
  claim result.outcome == outcome

  // Replaying the record gives exactly the pages that the table was reading.
  claim (old self).is_described_by(result.changes)

  // A rollback goes back to the committed pages, and nothing else changes what the table reads.
  claim every number: u32 {
    @page(number)
      == if outcome is :rollback {
        (old @images).page(:committed, number)
      } else {
        (old self).page(number)
      }
  }

  // Only a commit changes the committed pages, and then to those that the table was reading.
  claim if outcome is :commit(_) {
    every number: u32 { @images.page(:committed, number) == (old self).page(number) }
  } else {
    @images.committed == old @images.committed
  }

  // The next record starts from there.
  claim every number: u32 { @images.page(:working, number) == @page(number) }

  changes = @unlogged_changes()
  proof empty_changes_do_nothing(changes)
  @dirty = Map()
  @images.stage(changes)
  if outcome is :rollback { @roll_back() } else { @images.conclude(outcome) }
  if outcome is not :unfinished { @heads_to_restore = Map() }
  Record { changes: changes.filter(change => not change.patches.is_empty()), outcome }
}

spec fn Heap.is_described_by(self, changes: [PageChange]) -> Bool {
  every number: u32 {
    @page(number).size == @images.page_size and every at in 0..@images.page_size {
      @page(number)[at] == changed_byte(changes, number, at, @images.page(:working, number)[at])
    }
  }
}

fn Heap.unlogged_changes(self) -> List<PageChange> {
  claim @is_described_by(result)

  var changes = List<PageChange>()
  for number, edited in @dirty {
    invariant every other: u32 { _rest.has(other) or @page(other).size == @images.page_size }
    invariant every other: u32 {
      every at in 0..@images.page_size {
        changed_byte(changes, other, at, @images.page(:working, other)[at])
          == if _rest.has(other) { @images.page(:working, other)[at] } else { @page(other)[at] }
      }
    }

    patches = patch.between(@images.page(:working, number), edited)
    changes.push(PageChange { page: number, patches })
  }

  changes
}

fn Heap.roll_back(edit self) {
  touched = @images.working.keys()
  @images.conclude(:rollback)
  for number in touched { @note_room(number) }
  for key, head in @heads_to_restore { assign(edit @heads, key, head) }
}

// Where one of a row's fragments is, and how many of the row's bytes it holds.
data Piece { address: Address, size: Int }

fn Heap.pieces(self, head: Address) -> List<Piece> {
  var pieces = List<Piece>()
  rows.each_fragment(self, head, (address, fragment) => {
    pieces.push(Piece { address, size: fragment.payload.size })
  })

  pieces
}

fn Heap.place(edit self, key: Str, encoded: [u8]) {
  var pieces = List<Piece>()
  for part in encoded.chunks(page.capacity(@images.page_size) - rows.overhead) {
    cell_size = rows.overhead + part.size
    number = @space.page_for(cell_size)

    // allow(slow-guard): one pass over the slots is cheap, and an overfull page would lose rows.
    slot = @edit_page(number, contents => page.allocate(edit contents, cell_size))
    @note_room(number)
    pieces.push(Piece { address: Address { page: number, slot: u16(slot) }, size: part.size })
  }

  @fill(pieces, encoded)
  @set_head(key, pieces[0].address)
}

fn Heap.fill(edit self, pieces: [Piece], encoded: [u8]) {
  var done = 0
  for index, piece in pieces {
    next = pieces[min(index + 1, pieces.size - 1)].address
    cell =
      Fragment { head: pieces[0].address, next, payload: encoded[done..done + piece.size] }.cell()
    @edit_page(
      piece.address.page,
      contents => page.overwrite(edit contents, piece.address.slot, cell),
    )
    done += piece.size
  }
}

fn Heap.release(edit self, pieces: [Piece]) {
  for piece in pieces {
    @edit_page(piece.address.page, contents => page.release(edit contents, piece.address.slot))
    @note_room(piece.address.page)
  }
}

fn Heap.edit_page<R: Owned>(edit self, number: u32, change: fn(edit [u8]) -> R) -> R {
  if not @dirty.has(number) { @dirty[number] = @images.page(:working, number).list() }
  change(edit @dirty[number])
}

fn Heap.note_room(edit self, number: u32) { @space.note(number, page.room(@page(number))) }

fn Heap.set_head(edit self, key: Str, head: Address?) {
  if not @heads_to_restore.has(key) { @heads_to_restore[key] = @heads.get(key) }
  assign(edit @heads, key, head)
}

fn assign(edit heads: Map<Text, Address>, key: Str, head: Address?) {
  if head is some(address) { heads[key] = address } else { _ = heads.swap_remove(key) }
}
