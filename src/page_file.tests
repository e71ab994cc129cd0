import system { FakeDisk }
import ./images { PageChange }
import ./patch { Patch }

with Fs, Disk, FileInfo, FileControl = FakeDisk.new()

fn here() -> io.Folder { io.Folder.open_to_edit(".") }

fn saved_images() -> Images {
  var images = Images(64, 4, [List.filled(64, u8(1)), List.filled(64, u8(2))])
  images.stage([PageChange { page: 0, patches: [Patch { offset: 0, bytes: "open".bytes }] }])
  save(here(), "pages", 7, images, Position { segment: 3, offset: 50 })
  images
}

test "a page file holds the committed pages, and nothing of an open transaction" {
  images = saved_images()
  (loaded, position) = load(here(), "pages", 7, 64)
  expect loaded.committed == images.committed and loaded.working.is_empty()
  expect loaded.transaction == 4 and position == Position { segment: 3, offset: 50 }
}

test "a page file with any byte changed or missing is refused" (place: u8, is_cut: Bool) {
  _ = saved_images()
  at = Int(place) % Fs.files["pages"].size
  if is_cut { Fs.files["pages"].truncate(at) } else { Fs.files["pages"][at] ^= 4 }
  expect load(here(), "pages", 7, 64) fails Damaged { .. }
}

// Two saves of the same two pages, in which a few bytes of each have changed.
fn two_saves() -> (List<u8>, List<u8>) {
  [earlier, later] = [1, 2].map(transaction => {
    pages = List.filled(2, List.filled_by(64, at => u8(if at < 4 { transaction } else { 0 })))
    save(here(), "pages", 7, Images(64, Size(transaction), pages), Position {
      offset: Size(transaction),
    })

    io.read("pages")
  }) else panic("there are two")

  (earlier, later)
}

test "a page that's left over from an earlier save is refused" {
  (earlier, later) = two_saves()
  last_page = later.size - frames.header_size - 64
  Fs.files["pages"] = concat([later[..last_page], earlier[last_page..]])
  expect load(here(), "pages", 7, 64) fails Damaged { .. }
}

test "wherever two saves are joined, the file is refused unless it's just one of them" {
  (earlier, later) = two_saves()
  at = each(0..later.size)
  (start, rest) = each((earlier, later), (later, earlier))
  joined = concat([start[..at], rest[at..]])
  Fs.files["pages"] = joined
  is_refused = {
    _ = load(here(), "pages", 7, 64)
    false
  } catch Damaged(_) {
    true
  }

  expect is_refused == (joined != earlier and joined != later)
}
