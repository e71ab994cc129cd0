import ./workload { Model, Step }

fn Heap.contents(self) -> Map<Text, Text> {
  Map.of(@sorted_keys(), key => (key, @get(key) else panic("a listed key has a row")))
}

test "the table agrees with a plain map, and so does one rebuilt from its log" (steps: List<Step>) {
  var heap = Heap(Images(64)), replayed = Images(64), model = Model {}
  for step in steps {
    model.take_step(step)
    if workload.perform(edit heap, step) is some(record) {
      expect replayed.accepts(record)
      replayed.stage(record.changes)
      replayed.conclude(record.outcome)
      expect Heap(replayed).contents() == model.committed
    }

    expect heap.contents() == model.working
  }
}

test "a long row spans pages, and its space is used again" {
  var heap = Heap(Images(64))
  heap.put("a", "x".repeat(400))
  expect heap.page_count() == 10
  heap.delete("a")
  heap.put("b", "y".repeat(400))
  expect heap.page_count() == 10 and heap.get("b") == "y".repeat(400)
}

test "a relocated row has a new address" {
  var heap = Heap(Images(64))
  heap.put("a", "x".repeat(30))
  heap.relocate("a")
  expect heap.heads["a"] == Address { page: 1, slot: 0 }
}
