// Row changes: finding a transaction's net effect, and applying it to a plain copy.
import xxh

pub type Table = Map<Text, Text>

// An insert has no `before`, and a deletion has no `after`.
pub data Change { key: Text, before: Text?, after: Text? }

// The copy didn't have the row that a change says it had.
pub data Mismatch { key: Text }

pub spec fn has_each_key_once(changes: [Change]) -> Bool {
  every i in 0..changes.size {
    every j in 0..i { changes[i].key != changes[j].key }
  }
}

// There's one true event for each row that differs, and no other.
pub spec fn is_difference(changes: [Change], before: Table, after: Table) -> Bool {
  has_each_key_once(changes)
    and (every change in changes {
      change.before == before.get(change.key)
        and change.after == after.get(change.key)
        and change.before != change.after
    })
    and every key: Text {
      if before.get(key) != after.get(key) {
        any change in changes { change.key == key }
      }
    }
}

// Compares the rows that a transaction touched, as they were and as they are. Sorted by key.
pub fn net_effect(before: Table, after: Table) -> List<Change> {
  // Every event is true, and none is about a row that's the same as it was.
  claim every change in result {
    change.before == before.get(change.key) and change.after == after.get(change.key)
  }

  claim every change in result { change.before != change.after }

  // Every row that differs has exactly one event.
  claim every key: Text {
    if before.get(key) != after.get(key) {
      any change in result { change.key == key }
    }
  }

  claim has_each_key_once(result)

  claim every i in 1..result.size { result[i - 1].key <= result[i].key }

  var keys = differing_keys(before, after).keys()
  spec differing = keys
  keys.sort()
  proof permutation_distinct(keys, differing, key => key)
  proof permutation_has_same_items(keys, differing)
  changes = keys.map(key => Change { key, before: before.get(key), after: after.get(key) })
  prove every i in 0..keys.size { changes[i].key == keys[i] }
  prove every key: Text { keys.has(key) == (before.get(key) != after.get(key)) }
  changes
}

fn differing_keys(before: Table, after: Table) -> Set<Text> {
  claim every key: Text { result.has(key) == (before.get(key) != after.get(key)) }

  var differing = Set<Text>()
  for key, value in before {
    invariant every other: Text {
      differing.has(other)
        == (before.has(other) and not _rest.has(other) and before.get(other) != after.get(other))
    }

    if after.get(key) != value { _ = differing.add(key) }
  }

  for key, _ in after {
    invariant every other: Text {
      differing.has(other)
        == (before.get(other) != after.get(other) and (before.has(other) or not _rest.has(other)))
    }

    if not before.has(key) { _ = differing.add(key) }
  }

  differing
}

// Stops at the first change that doesn't start from the row that the copy has.
pub fn apply(edit rows: Table, changes: [Change]) {
  claim if has_each_key_once(changes) {
    succeeds == every change in changes { (old rows).get(change.key) == change.before }
  }

  claim if succeeds and has_each_key_once(changes) {
    every change in changes { rows.get(change.key) == change.after }
  }

  claim every key: Text {
    if every change in changes { change.key != key } { rows.get(key) == (old rows).get(key) }
  }

  claim every after: Table {
    if is_difference(changes, old rows, after) { succeeds and rows == after }
  }

  claim if succeeds {
    hash_sum(rows) == hash_sum(old rows) + changes.sum(hash_change)
  }

  for done, change in changes {
    invariant if has_each_key_once(changes) {
      every i in 0..changes.size {
        if i < done {
          (old rows).get(changes[i].key) == changes[i].before
            and rows.get(changes[i].key) == changes[i].after
        } else {
          rows.get(changes[i].key) == (old rows).get(changes[i].key)
        }
      }
    }

    if rows.get(change.key) != change.before { fail Mismatch { key: change.key } }
    if change.after is some(value) {
      rows[change.key] = value
    } else {
      _ = rows.swap_remove(change.key)
    }
  }
}

// Takes the rows from after a transaction back to before it.
pub fn undo(edit rows: Table, changes: [Change]) {
  claim every before: Table {
    if is_difference(changes, before, old rows) { succeeds and rows == before }
  }

  apply(edit rows, changes.map(each => Change { ..each, before: each.after, after: each.before }))
}

// A checksum of a whole table. It's a sum over the rows, so it can be kept up from changes alone.
pub fn digest(rows: Table) -> u64 {
  claim result == hash_sum(rows).floor_mod(1 << 64)

  var sum: u64 = 0
  for key, value in rows { sum = sum +% row_hash(key, value) }
  sum
}

pub fn digest_after(earlier: u64, changes: [Change]) -> u64 {
  claim result == (earlier + changes.sum(hash_change)).floor_mod(1 << 64)

  var sum = earlier
  for change in changes {
    if change.before is some(value) { sum = sum -% row_hash(change.key, value) }
    if change.after is some(value) { sum = sum +% row_hash(change.key, value) }
  }

  sum
}

fn row_hash(key: Str, value: Str) -> u64 { xxh.xxh64(value.bytes, xxh.xxh64(key.bytes)) }

spec fn hash_sum(rows: Table) -> Int {
  rows.entry_list().sum(row => Int(row_hash(row.key, row.value)))
}

spec fn hash_change(change: Change) -> Int {
  (if change.after is some(value) { Int(row_hash(change.key, value)) } else { 0 })
    - (if change.before is some(value) { Int(row_hash(change.key, value)) } else { 0 })
}

// Applying the net effect to a copy of the old rows gives exactly the new ones.
pub fn copy_catches_up(before: Table, after: Table) -> Bool {
  claim succeeds and result

  var rows = copy before
  apply(edit rows, net_effect(before, after))
  rows == after
}

// The changes lead from one table's digest to the next one's, and back again.
pub fn digest_keeps_up(before: Table, after: Table) -> Bool {
  claim succeeds and result

  changes = net_effect(before, after)
  var rows = copy before
  apply(edit rows, changes)
  proof digest_depends_on_rows_alone(rows, after)
  digest_after(digest(before), changes) == digest(after)
    and digest(after) -% digest_after(0, changes) == digest(before)
}

// The order in which they were added makes no difference.
pub proof fn digest_depends_on_rows_alone(rows: Table, same: Table) {
  require rows == same
  claim digest(rows) == digest(same)

  permutation_of_equal_maps(rows, same)
}
