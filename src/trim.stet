// Discards the lines of the feed that no named consumer needs.
import ./feed { Feed }
import ./layout { OpenStore }
import ./roster { Consumers }

pub data Report {
  trimmed: Size,       // the last line that's ever been discarded
  holders: Consumers,  // those who need a line that would otherwise have gone
}

pub fn through(store: OpenStore, number: Size) -> Report {
  // No line goes that's above the number, or that anyone in the record needs.
  claim before Feed.discard_through(_, _, line) {
    line <= number
      and last roster.read returned consumers
      and every _, at in consumers { line <= at }
  }

  // The feed that's cut is the one that was found in this turn.
  claim before Feed.open(_) { roster.take_turn returned _ }
  claim before Feed.discard_through(_, cut, _) {
    any Feed.open(_) returned found { identical(found, cut) }
  }

  turn = roster.take_turn(store)
  published = store.feed().open()
  wanted = published.last_line(number)

  var holders = copy turn.consumers
  holders.retain((_, at) => at < wanted)
  trimmed = if holders.values().min() is some(at) { published.last_line(at) } else { wanted }

  store.feed().remove_draft()
  if published.may_have_line(trimmed) { store.feed().discard_through(published, trimmed) }
  Report { trimmed, holders }
}
