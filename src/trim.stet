// Discards the lines of the feed that no named consumer needs.
import ./layout { Layout }
import ./roster { Consumers }

pub data Outcome {
  trimmed: Size,       // the last line that's ever been discarded
  holders: Consumers,  // those who need a line that would otherwise have gone
}

pub fn through(layout: Layout, number: Size) -> Outcome {
  turn = roster.take_turn(layout)
  published = layout.feed().open()
  wanted = published.last_line(number)

  var holders = copy turn.consumers
  holders.retain((_, at) => at < wanted)
  trimmed = if holders.values().min() is some(at) { published.last_line(at) } else { wanted }

  layout.feed().remove_draft()
  if trimmed > published.head.trimmed { layout.feed().discard_through(published, trimmed) }
  Outcome { trimmed, holders }
}
