// How a row lies in pages. Its bytes, which are the key with its size and then the value, are cut
// into a chain of fragments, one in each cell:
//
//     address of the row's head | address of the next fragment | part of the row's bytes
//
// The head is the first fragment, so it names itself. The last one names itself as the next.
import cursor
import ./page

pub data Row { key: Text, value: Text }
pub data Address { page: u32, slot: u16 }
pub data Fragment { head: Address, next: Address, payload: [u8] }

const address_size = 6
pub const overhead = 2 * address_size

pub trait Pages { page(self, number: u32) -> [u8] }

pub fn encode(key: Str, value: Str) -> List<u8> {
  var encoded = List<u8>()
  cursor.put_length_prefixed(edit encoded, key.bytes)
  encoded.extend(value)
  encoded
}

// Pages pass their checksums before they get here, so only a bug could make a row malformed.
fn decode(encoded: [u8]) -> Row {
  var input = cursor.new(encoded)
  key = input.length_prefixed() catch _ { panic("a row begins with its key") }
  Row {
    key: key.utf8() else panic("a key is UTF-8"),
    value: input.rest.utf8() else panic("a value is UTF-8"),
  }
}

pub fn Fragment.cell(self) -> List<u8> {
  var cell = List<u8>()
  cell.reserve(overhead + @payload.size)
  for address in [@head, @next] {
    cell.put_le32(address.page)
    cell.put_le16(address.slot)
  }

  cell.extend(@payload)
  cell
}

fn address_in(cell: [u8], at: Int) -> Address {
  Address { page: cell.load_le32(at), slot: cell.load_le16(at + 4) }
}

pub fn Fragment.of(cell: [u8]) -> Fragment {
  Fragment {
    head: address_in(cell, 0),
    next: address_in(cell, address_size),
    payload: cell[overhead..],
  }
}

pub fn is_head(pages: any Pages, address: Address) -> Bool {
  page.cell(pages.page(address.page), address.slot) is some(cell)
    and Fragment.of(cell).head == address
}

// The rows that begin on this page.
pub fn heads_on(pages: any Pages, number: u32) -> List<Address> {
  List
    .filled_by(page.slot_count(pages.page(number)), slot => Address {
      page: number,
      slot: u16(slot),
    })
    .filter(address => is_head(pages, address))
}

pub fn each_fragment(pages: any Pages, head: Address, visit: fn(Address, Fragment)) {
  var address = head
  loop {
    cell = page.cell(pages.page(address.page), address.slot) else panic("a row has no gaps")
    fragment = Fragment.of(cell)
    if fragment.head != head { panic("a row's fragments all name its head") }
    visit(address, fragment)
    if fragment.next == address { return }
    address = fragment.next
  }
}

pub fn reassemble(pages: any Pages, head: Address) -> Row {
  var encoded = List<u8>()
  each_fragment(pages, head, (_, fragment) => encoded.extend(fragment.payload))
  decode(encoded)
}
