// A table's digest, as consumers of the feed see it. They save it, so it can never change.
import codec

pub data Mark { digest: u64 }

pub Mark is Shown {
  fn text(self) -> Text { @digest.hex(16) }
}

pub Mark is FromText {
  misfit = "must be 16 lowercase hexadecimal digits"

  fn read(text: Str) -> Mark? {
    mark = Mark { digest: try (try codec.from_hex(text)).be64(0) }
    if mark.text() == text { mark } else { none }
  }
}
