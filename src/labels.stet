// The label of every kind of frame. A frame's checksum starts from its label (frames.stet), so it
// only passes where that label is expected. `id` is the store's random id.
//
// Existing stores have these values, so none of them can change. Give a new file one of its own,
// since a crash can leave a file with a block that another one freed. Segments use the low bits.
import crc

// The id is read from this file, so its label can't depend on that.
pub const settings: u32 = 0

// These three share the bare id, with each other and with segment 0.
pub fn page_file_header(id: u32) -> u32 { id }
pub fn bookmark(id: u32) -> u32 { id }
pub fn feed_batch(id: u32) -> u32 { id }

pub fn log_segment(id: u32, segment: Size) -> u32 { id ^ u32.wrap(segment) }
pub fn feed_head(id: u32) -> u32 { id ^ 0x4000_0000 }
pub fn roster(id: u32) -> u32 { id ^ 0x8000_0000 }
pub fn last_commit(id: u32) -> u32 { ~id }

// `save` is any bytes that tell this save of a page file from the others. The header keeps the
// label.
pub fn pages(id: u32, save: [u8]) -> u32 { crc.crc32c(id, save) }
