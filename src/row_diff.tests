import random
import ./heap { Heap }
import ./images { Record }
import ./workload { Length, Member, Model, Step }

// The plain way to find a transaction's effect: compare two whole tables.
fn plain_changes(model: Model) -> List<Change> {
  Member.all
    .map(member => Change {
      key: member.key,
      before: model.committed.get(member.key),
      after: model.working.get(member.key),
    })
    .filter(row => row.before != row.after)
    .sorted_by(row => row.key[..])
}

fn check_steps(steps: [Step], page_size: page.PageSize) {
  var heap = Heap(Images(page_size)), own = Images(page_size), model = Model {}
  for step in steps {
    if workload.perform(edit heap, step) is some(record) {
      own.stage(record.changes)
      if step is :commit { expect changes(own) == plain_changes(model) }
      own.conclude(record.outcome)
    }

    model.take_step(step)
  }
}

test "each commit decodes to the difference between the whole tables" (steps: List<Step>) {
  check_steps(steps + [:commit], each(64, 256))
}

// Generated lists are short, and pages only get badly fragmented in a long run.
test "and still does after long use" (seed: u32) {
  var rng = random.new(seed)
  steps = List.filled_by(200, _ => {
    member = Member.all[rng.below(Member.all.size)]
    match rng.below(12) {
      0..=4 => Step.put(member, Length.all[rng.below(Length.all.size)], rng.chance(0.5))
      5 => :delete(member)
      6 => :relocate(member)
      7 => :tidy
      8 => :spill
      9 => :rollback
      else => :commit
    }
  })

  check_steps(steps, 64 + rng.below(100))
}

// Commits `setup`, and returns images in which `work` is about to be committed, and its record.
fn staged(setup: [Step], work: [Step]) -> (Images, Record) {
  var heap = Heap(Images(128))
  for step in setup.list() + [:commit] { _ = workload.perform(edit heap, step) }
  var own = copy heap.images
  for step in work { _ = workload.perform(edit heap, step) }
  record = heap.next_record(:commit(2))
  own.stage(record.changes)
  (own, record)
}

test "tidying changes bytes, but leads to no row" {
  (own, record) =
    staged([:put(:ann, :short, true), :put(:bo, :short, true), :delete(:ann)], [:tidy])
  expect not record.changes.is_empty() and touched_heads(own).is_empty()
}

test "a row that moves, or ends as it began, makes no event" {
  work: List<Step> = each(
    [:relocate(:ann)],
    [:delete(:ann), :put(:bo, :short, true), :put(:ann, :long, true), :delete(:bo)],
  )
  (own, record) = staged([:put(:ann, :long, true)], work)
  expect not record.changes.is_empty() and changes(own).is_empty()
}

test "one byte on a row's last page gives the whole row" {
  (own, record) = staged([:put(:ann, :long, false)], [:put(:ann, :long, true)])
  [changed] = record.changes else panic("one page changes")
  expect changed.page == 1 and changed.patches.map(patch => patch.bytes.size) == [1]
  expect changes(own)
    == [Change { key: "ann", before: "x".repeat(150), after: "x".repeat(149) + "!" }]
}
