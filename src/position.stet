// A place in the page log.

pub data Position { segment: Size = 0, offset: Size = 0 }
pub Position is Ordered
