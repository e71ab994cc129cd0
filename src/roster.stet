// The record of named consumers, which says what a trim has to keep.
//
// The store's settings say that it has one, so a record that's lost isn't taken for an empty one.
// A store from an earlier build gets its record when it's first needed.
import bytes { Bytes }
import io
import ./feed { Feed, Published }
import ./frames { Damaged }
import ./labels
import ./layout { OpenStore }
import ./mark { Mark }

pub data Name { spelling: Text }

pub Name is Shown {
  fn text(self) -> Text { @spelling }
}

pub Name is FromText {
  misfit = "must be 1 to 64 letters, digits, - or _, beginning with a letter"

  fn read(text: Str) -> Name? {
    is_name = 1 <= text.size <= 64
      and text[0] is 'a'..='z' | 'A'..='Z'
      and text.bytes.all(byte => byte is 'a'..='z' | 'A'..='Z' | '0'..='9' | '-' | '_')
    if is_name { Name { spelling: text } } else { none }
  }
}

// Each name needs the lines after its transaction.
pub type Consumers = Map<Text, Size>

data Roster { consumers: Consumers = Map() }
Roster is Bytes { is_saved = true }

pub data UnknownConsumer { name: Name }

pub fn empty_roster(id: u32) -> List<u8> { frames.of_value(labels.roster(id), 0, Roster {}) }

// Whoever saved it may not have synced its name yet, and a power cut would then bring back a
// consumer that needs more, so this syncs it after reading.
pub fn read(store: OpenStore) -> Consumers {
  // A record that's lost or damaged is never taken for an empty one.
  claim if succeeds and store.has_roster {
    last frames.first_value<Roster>(_, store.roster(), _) returned found
      and result == found.consumers
  }

  claim if succeeds {
    after frames.first_value<Roster>(_, _, _) returned _ { io.Folder.sync returned _ }
  }

  roster = frames.first_value<Roster>(
    store.root,
    store.roster(),
    labels.roster(store.id),
  ) catch io.Error { reason: :missing, .. } {
    if store.has_roster { fail lost(store) }
    return Consumers()
  }

  store.root.sync(store.roster_folder())
  roster.consumers
}

fn save(store: OpenStore, consumers: Consumers) {
  claim if succeeds { io.Folder.save returned _ }
  claim before io.Folder.save(_, path, data, _, is_durable) {
    path == store.roster()
      and data == frames.of_value(labels.roster(store.id), 0, Roster { consumers })
      and is_durable
  }

  store.root.save(store.roster(), frames.of_value(labels.roster(store.id), 0, Roster { consumers }))
}

fn lost(store: OpenStore) -> Damaged {
  Damaged {
    file: store.root.name_of(store.roster()),
    problem: "the record of consumers is missing",
  }
}

// Nobody else changes the record, or trims, until this is dropped.
pub type Turn { pub readonly consumers: Consumers, lock: io.Lock }

pub fn take_turn(store: OpenStore) -> Turn {
  claim before read(_) { io.Folder.lock returned _ }
  claim before save(_, saved) { last read returned found and identical(saved, found) }
  claim if succeeds {
    last read returned found and identical(result.consumers, found)
  }

  if not store.has_roster { store.root.make_folders(store.roster_folder()) }
  lock = store.lock(store.roster_folder()) catch io.Error { reason: :missing, .. } {
    fail lost(store)
  }

  consumers = read(store)
  if not store.has_roster { save(store, consumers) }
  store.note_roster()
  Turn { consumers, lock }
}

// It's refused just when the feed would refuse a portion from there.
pub fn acknowledge(store: OpenStore, name: Name, number: Size, mark: Mark) {
  // It only succeeds with the mark for that number, and once the record has been saved with it.
  claim if succeeds { Published.digest_as_of(number: number) returned mark.digest }
  claim if succeeds {
    last save(_, saved) returned _ and saved.get(name.spelling) == number
  }

  claim before save(_, saved) { changes_only(name, saved) }

  // The lines that it needs were all there, at a time when no trim could start.
  claim if succeeds {
    after take_turn(_) returned _ {
      any Feed.open(_) returned found { found.says_untrimmed_after(number) }
    }
  }

  // Only a line that reads back shows that the feed's head isn't damaged, and one is enough.
  _ = store.feed().open().resume(number, mark).first()

  turn = take_turn(store)
  store.feed().open().check_has_lines_after(number)  // A trim may have come first.
  var consumers = copy turn.consumers
  consumers[name.spelling] = number
  save(store, consumers)
}

pub fn forget(store: OpenStore, name: Name) {
  claim if succeeds {
    last save(_, saved) returned _ and not saved.has(name.spelling)
  }

  claim before save(_, saved) { changes_only(name, saved) }

  turn = take_turn(store)
  var consumers = copy turn.consumers
  if consumers.swap_remove(name.spelling) is none { fail UnknownConsumer { name } }
  save(store, consumers)
}

// Every other consumer is just as the record had it.
spec fn changes_only(name: Name, saved: Consumers) -> Bool {
  last read returned found and every other: Text {
    if other != name.spelling { saved.get(other) == found.get(other) }
  }
}
