// What's known about the block before the edit.

pub type History =
  | original(List<u8>)
  | unknown
  | sources_are_right  // It's unknown, but any mirror's copy may be overwritten.

pub fn History.original_size(self) -> Size? {
  if self is :original(before) { before.size } else { none }
}

// The earliest state of the block that's known.
pub fn History.earliest(self, edited: [u8]) -> [u8] {
  if self is :original(before) { before } else { edited }
}
