// Generated work on a table, and a plain model of it, which several modules' tests share.
import ./heap { Heap }
import ./images { Record }

// With only a few keys, steps often meet on the same row. The last is longer than a small page.
pub table Member | key: Str {
  ann            | "ann"
  bo             | "bo"
  cy             | "cé"
  long           | "a-key-that-is-too-long-to-fit-in-the-first-fragment-of-its-row-on-a-small-page"
}

// Values of one size differ only in their last byte, which may be pages away from the key.
pub table Length | size: Int {
  empty          | 0
  short          | 5
  medium         | 25
  brim           | 40
  long           | 150
}

pub type Step =
  | put(Member, Length, Bool)
  | delete(Member)
  | relocate(Member)
  | tidy
  | spill
  | commit
  | rollback

pub fn value_of(length: Length, is_marked: Bool) -> Text {
  if length.size == 0 {
    ""
  } else {
    "x".repeat(length.size - 1) + if is_marked { "!" } else { "x" }
  }
}

pub data Model { committed: Map<Text, Text> = Map(), working: Map<Text, Text> = Map() }

pub fn Model.take_step(edit self, step: Step) {
  match step {
    :put(member, length, is_marked) => @working[member.key] = value_of(length, is_marked)
    :delete(member) => _ = @working.swap_remove(member.key)
    :relocate(_) | :tidy | :spill => {}
    :commit => @committed = @working
    :rollback => @working = @committed
  }
}

// Returns the record that the step logs, if it logs one.
pub fn perform(edit heap: Heap, step: Step) -> Record? {
  match step {
    :put(member, length, is_marked) => heap.put(member.key, value_of(length, is_marked))
    :delete(member) => heap.delete(member.key)
    :relocate(member) => heap.relocate(member.key)
    :tidy => for number in 0..heap.page_count() { heap.tidy(u32(number)) }
    :spill => return heap.next_record(:unfinished)
    :commit => return heap.next_record(:commit(heap.images.transaction + 1))
    :rollback => return heap.next_record(:rollback)
  }

  none
}
