// Chooses where a preview ends, so that it doesn't split a UTF-8 character.

// A character has at most this many bytes after its first.
pub const max_shortfall = 3

// How much to show of the start that filled a buffer, given the caption's next byte.
pub fn shown_size(start: [u8], next: u8) -> Size {
  if not continues_character(next) { return start.size }
  for size in reverse max(start.size - max_shortfall, 0)..start.size {
    if not continues_character(start[size]) { return size }
  }

  // This isn't UTF-8, so there's no character to keep whole.
  start.size
}

fn continues_character(byte: u8) -> Bool { (byte & 0xc0) == 0x80 }
