test "rows are inserted, updated and deleted in the order of their keys" {
  before: Table = Map.of_pairs([("same", "1"), ("gone", "2"), ("edited", "3")])
  after: Table = Map.of_pairs([("new", ""), ("edited", "4"), ("same", "1")])
  expect net_effect(before, after) == [
    Change { key: "edited", before: "3", after: "4" },
    Change { key: "gone", before: "2", after: none },
    Change { key: "new", before: none, after: "" },
  ]
  expect copy_catches_up(before, after) and digest_keeps_up(before, after)
}

test "a change that's applied twice is refused" {
  var rows = Map<Text, Text>()
  insert = [Change { key: "a", before: none, after: "1" }]
  apply(edit rows, insert)
  expect apply(edit rows, insert) fails Mismatch { key: "a" }
}
