// A page file: the committed page images as of a point in the log, from which replay can go on.
// It's a header and then a frame for each page, and is only ever replaced whole.
import bytes { Bytes }
import io
import ./frames { Damaged }
import ./images { Images }
import ./labels
import ./page { PageSize }
import ./position { Position }

pub data Header {
  position: Position = Position {},  // always between two transactions
  transaction: Size = 0,
  page_count: Size = 0,
  page_label: u32 = 0,  // differs from save to save, so a page from another one doesn't pass
}

pub Header is Bytes { is_saved = true }

pub fn save(root: io.Folder, path: Str, id: u32, images: Images, position: Position) {
  claim before frames.of_value<Header>(_, _, saved) {
    saved.position == position and saved.transaction == images.transaction
  }

  header = Header {
    position,
    transaction: images.transaction,
    page_count: images.committed.size,
    page_label: labels.pages(id, bytes.encode(Header { position })),
  }

  root.save_with(path, add => {
    first = frames.of_value(labels.page_file_header(id), 0, header)
    add(first)
    var offset = first.size
    for contents in images.committed {
      add(frames.encode(header.page_label, offset, contents))
      offset += frames.header_size + contents.size
    }
  })
}

pub fn load(root: io.Folder, path: Str, id: u32, page_size: PageSize) -> (Images, Position) {
  file = root.open(path)
  file_size = file.size()
  var offset: Size = 0, pages = List<List<u8>>()
  header = frames.read_value<Header>(file, labels.page_file_header(id), edit offset)
  for _ in 0..header.page_count {
    contents = frames.read_at(file, file_size, header.page_label, offset)
    if contents.size != page_size {
      fail Damaged { file: file.name, problem: "its pages are the wrong size" }
    }

    offset += frames.header_size + contents.size
    pages.push(contents)
  }

  (Images(page_size, header.transaction, pages), header.position)
}
