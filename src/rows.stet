// How a row lies in pages. Its bytes, which are the key with its size and then the value, are cut
// into a chain of fragments, one in each cell:
//
//     address of the row's head | address of the next fragment | part of the row's bytes
//
// The head is the first fragment, so it names itself. The last one names itself as the next.
part proofs/rows

import cursor
import leb128
import ./page

pub data Row { key: Text, value: Text }
pub data Address { page: u32, slot: u16 }
pub data Fragment { head: Address, next: Address, payload: [u8] }

const address_size = 6
pub const overhead = 2 * address_size

pub trait Pages { page(self, number: u32) -> [u8] }

pub fn encode(key: Str, value: Str) -> List<u8> {
  claim spells(result, key.bytes, value.bytes)

  var encoded = List<u8>()
  cursor.put_length_prefixed(edit encoded, key.bytes)
  encoded.extend(value)
  encoded
}

// Pages pass their checksums before they get here, so only a bug could make a row malformed.
fn decode(encoded: [u8]) -> Row {
  claim spells(encoded, result.key.bytes, result.value.bytes)

  var input = cursor.new(encoded)
  key = input.length_prefixed() catch _ { panic("a row begins with its key") }
  Row {
    key: key.utf8() else panic("a key is UTF-8"),
    value: input.rest.utf8() else panic("a value is UTF-8"),
  }
}

pub fn Fragment.cell(self) -> List<u8> {
  claim result.size >= overhead and result[overhead..] == @payload
  claim address_at(result, 0) == @head and address_at(result, address_size) == @next

  var cell = List<u8>()
  cell.reserve(overhead + @payload.size)
  for address in [@head, @next] {
    cell.put_le32(address.page)
    cell.put_le16(address.slot)
  }

  cell.extend(@payload)
  cell
}

fn address_in(cell: [u8], at: Int) -> Address {
  Address { page: cell.load_le32(at), slot: cell.load_le16(at + 4) }
}

pub fn Fragment.of(cell: [u8]) -> Fragment {
  Fragment {
    head: address_in(cell, 0),
    next: address_in(cell, address_size),
    payload: cell[overhead..],
  }
}

pub fn is_head(pages: any Pages, address: Address) -> Bool {
  claim result == belongs_to(cell_at(pages, address), address)

  page.cell(pages.page(address.page), address.slot) is some(cell)
    and Fragment.of(cell).head == address
}

// The rows that begin on this page.
pub fn heads_on(pages: any Pages, number: u32) -> List<Address> {
  List
    .filled_by(page.slot_count(pages.page(number)), slot => Address {
      page: number,
      slot: u16(slot),
    })
    .filter(address => is_head(pages, address))
}

fn fragment_at(pages: any Pages, head: Address, address: Address) -> Fragment {
  claim belongs_to(cell_at(pages, address), head)
  claim result.next == next_after(cell_at(pages, address))
  claim result.payload == payload_of(cell_at(pages, address))

  cell = page.cell(pages.page(address.page), address.slot) else panic("a row has no gaps")
  fragment = Fragment.of(cell)
  if fragment.head != head { panic("a row's fragments all name its head") }
  fragment
}

pub fn each_fragment(pages: any Pages, head: Address, visit: fn(Address, Fragment)) {
  var address = head
  loop {
    fragment = fragment_at(pages, head, address)
    visit(address, fragment)
    if fragment.next == address { return }
    address = fragment.next
  }
}

pub fn reassemble(pages: any Pages, head: Address) -> Row {
  claim has_row(pages, head, result.key.bytes, result.value.bytes)

  var encoded = List<u8>(), address = head
  spec var done = 0
  loop {
    invariant done >= 0
      and address == link(pages, head, done)
      and encoded == joined(pages, head, done)
    invariant goes_on(pages, head, done)

    fragment = fragment_at(pages, head, address)
    encoded.extend(fragment.payload)
    if fragment.next == address { break }
    address = fragment.next
    spec done += 1
  }

  decode(encoded)
}

// What it means for pages to hold a row, in the claims' own terms.

// A vacant slot has no bytes.
pub spec fn cell_at(pages: any Pages, address: Address) -> [u8] {
  page.cell_in(pages.page(address.page), address.slot) else []
}

spec fn address_at(cell: [u8], at: Int) -> Address {
  require 0 <= at <= address_size

  Address { page: cell.le32(at) else 0, slot: cell.le16(at + 4) else 0 }
}

pub spec fn belongs_to(cell: [u8], head: Address) -> Bool {
  cell.size >= overhead and address_at(cell, 0) == head
}

spec fn next_after(cell: [u8]) -> Address { address_at(cell, address_size) }

spec fn payload_of(cell: [u8]) -> [u8] { cell[min(overhead, cell.size)..] }

// Where the chain from `head` is after this many steps.
spec fn link(pages: any Pages, head: Address, steps: Int) -> Address {
  if steps <= 0 { head } else { next_after(cell_at(pages, link(pages, head, steps - 1))) }
}

// The payloads of its first `count` fragments.
spec fn joined(pages: any Pages, head: Address, count: Int) -> [u8] {
  if count <= 0 { return [] }
  joined(pages, head, count - 1) + payload_of(cell_at(pages, link(pages, head, count - 1)))
}

// Its first `count` fragments are the row's own, and none of them is the last.
spec fn goes_on(pages: any Pages, head: Address, count: Int) -> Bool {
  every i in 0..count {
    belongs_to(cell_at(pages, link(pages, head, i)), head)
      and next_after(cell_at(pages, link(pages, head, i))) != link(pages, head, i)
  }
}

spec fn ends_at(pages: any Pages, head: Address, index: Int) -> Bool {
  address = link(pages, head, index)
  cell = cell_at(pages, address)
  index >= 0
    and goes_on(pages, head, index)
    and belongs_to(cell, head)
    and next_after(cell) == address
}

spec fn spells(encoded: [u8], key: [u8], value: [u8]) -> Bool {
  start = leb128.end(encoded, 0)
  0 < start <= encoded.size
    and leb128.first(encoded) == key.size
    and encoded[start..] == key + value
}

spec data Last { index: Int }

// A whole chain begins at `head`, and its bytes are this key and value.
pub spec fn has_row(pages: any Pages, head: Address, key: [u8], value: [u8]) -> Bool {
  opaque
  any last: Last {
    ends_at(pages, head, last.index) and spells(joined(pages, head, last.index + 1), key, value)
  }
}
