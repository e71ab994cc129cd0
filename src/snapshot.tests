import system { FakeDisk }
import ./images { PageChange }
import ./patch { Patch }

with Fs, Disk, FileInfo, FileControl = FakeDisk.new()

fn saved_images() -> Images {
  var images = Images(64, 4, [List.filled(64, u8(1)), List.filled(64, u8(2))])
  images.stage([PageChange { page: 0, patches: [Patch { offset: 0, bytes: "open".bytes }] }])
  save("pages", 7, images, Position { segment: 3, offset: 50 })
  images
}

test "a page file holds the committed pages, and nothing of an open transaction" {
  images = saved_images()
  (loaded, position) = load("pages", 7, 64)
  expect loaded.committed == images.committed and loaded.working.is_empty()
  expect loaded.transaction == 4 and position == Position { segment: 3, offset: 50 }
}

test "a page file with any byte changed or missing is refused" (place: u8, is_cut: Bool) {
  _ = saved_images()
  at = Int(place) % Fs.files["pages"].size
  if is_cut { Fs.files["pages"].truncate(at) } else { Fs.files["pages"][at] ^= 4 }
  expect load("pages", 7, 64) fails Damaged { .. }
}
