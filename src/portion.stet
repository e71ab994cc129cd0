// How much of the feed one `feed` prints.
//
// A consumer can only resume after a whole line, and takes an empty portion for the end of the
// feed. So no line is split, and the first is let in however many changes it has.

pub data Limit { changes: Int } where changes >= 1

pub Limit is Shown {
  fn text(self) -> Text { "{@changes}" }
}

pub Limit is FromText {
  misfit = "must be a whole number, 1 or more"

  fn read(text: Str) -> Limit? {
    digits = text.trim_prefix("+")
    if digits.is_empty() or not digits.bytes.all(byte => byte.is_digit()) { return none }

    // No feed has as many changes as the largest Int, so a larger limit means the same.
    changes = digits.to_int() else Int.max_value()
    if changes >= 1 { Limit { changes } } else { none }
  }
}

pub type Portion {
  pub readonly limit: Limit?,
  pub readonly lines: Int = 0,
  pub readonly changes: Int = 0,
}
  // Only a single line is ever over the limit.
  claim if @limit is some(limit) { @changes <= limit.changes or @lines == 1 }
  claim @lines >= 0 and if @lines == 0 { @changes == 0 }

pub fn Portion.new(limit: Limit?) -> Portion { Portion { limit } }

// Counts the next line in, unless it has to wait for the next portion.
pub fn Portion.admit(edit self, changes: Size) -> Bool {
  // A portion is never left empty, which would tell the consumer that it's up to date.
  claim result or @lines > 0

  // A line that fits is never kept waiting.
  claim result or (@limit is some(limit) and @changes + changes > limit.changes)

  claim self
    == if result {
      Portion { ..old self, lines: old @lines + 1, changes: old @changes + changes }
    } else {
      old self
    }

  if @lines > 0 and @limit is some(limit) and changes > limit.changes - @changes { return false }
  @lines += 1
  @changes += changes
  true
}

// Every line has a change, so there's no need to read the next one to know that it won't fit.
pub fn Portion.is_full(self) -> Bool { @limit is some(limit) and @changes >= limit.changes }
