// What the `feed` command prints: a line of JSON for each transaction in the portion.
import cli
import io
import json { Json }
import ./change { Change }
import ./feed { Feed, Published, Resumed, Transaction }
import ./layout { OpenStore }
import ./mark { Mark }
import ./portion { Limit, Portion }

pub data Resume {
  after: Size = 0,  // start after this transaction
  mark: Mark?,      // refuse unless the table had this mark then, and print marks
  marks: Bool,      // print the table's mark after each transaction
  limit: Limit?,    // print whole lines with at most K changes in all, or else just the first line
}

pub Resume is cli.Cli { mark as "--mark M", limit as "--limit K" }

pub fn print(store: OpenStore, resume: Resume) {
  // A consumer that gives a mark gets no line, and no success, unless it's the one for its number.
  claim before json_line(_, _) { has_checked_mark(resume) }
  claim if succeeds { has_checked_mark(resume) }

  // Nor does anyone, if the feed says that a line after their number has been discarded.
  claim before json_line(_, _) { is_untrimmed_after(resume.after) }
  claim if succeeds { is_untrimmed_after(resume.after) }

  // Each line that's printed has been counted, whole, against the limit that was asked for.
  claim before json_line(line, _) { last Portion.admit(changes: line.changes.size) returned true }

  claim before Portion.admit(portion, _) {
    portion.limit == resume.limit and portion.lines == json_line.calls.size
  }

  // No line is passed over for a later one.
  claim before json_line(_, _) { not Portion.admit returned false }

  // The reading only stops early once there's a line, and the last one read reaches the limit.
  claim if succeeds {
    (last Resumed.next returned none) or has_reached(resume.limit)
  }

  published = store.feed().open()
  var portion = Portion(resume.limit)
  io.with_stdout(add => {
    for (transaction, mark) in published.resume(resume.after, resume.mark, resume.marks) {
      if not portion.admit(transaction.changes.size) { break }
      add("{json_line(transaction, mark)}\n")
      if portion.is_full() { break }
    }
  })
}

// The portion has a line, and either has all the changes that it may, or had no room for the next.
spec fn has_reached(limit: Limit?) -> Bool {
  limit is some(most)
    and any Portion.admit(portion, changes) returned was_admitted {
      portion.lines > 0
        and portion.changes + (if was_admitted { 0 } else { changes }) >= most.changes
    }
}

spec fn has_checked_mark(resume: Resume) -> Bool {
  if resume.mark is some(saved) {
    Published.digest_as_of(number: resume.after) returned saved.digest
  }
}

spec fn is_untrimmed_after(number: Size) -> Bool {
  Feed.open returned _ and every Feed.open(_) returned found { found.says_untrimmed_after(number) }
}

type Kind = insert | update | delete
data Event { op: Kind, key: Str, before: Str?, after: Str? }
data Line { transaction: Size, changes: List<Event>, mark: Mark? }
Event is Json { writes_null = true }
Line is Json

fn kind_of(change: Change) -> Kind {
  if change.before is none { :insert } else if change.after is none { :delete } else { :update }
}

fn json_line(transaction: Transaction, mark: Mark?) -> Text {
  changes = transaction.changes.map(change => Event {
    op: kind_of(change),
    key: change.key,
    before: change.before,
    after: change.after,
  })

  json.encode(Line { transaction: transaction.number, changes, mark })
}
