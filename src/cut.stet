// Chooses where a preview ends, so that it doesn't split a UTF-8 character.

// A character has at most this many bytes after its first.
pub const max_shortfall = 3

// How much to show of the start that filled a buffer, given the caption's next byte.
pub fn shown_size(start: [u8], next: u8) -> Size {
  claim never panics
  claim is_cut(result, start + [next], start.size)

  if not continues_character(next) { return start.size }
  for size in reverse max(start.size - max_shortfall, 0)..start.size {
    if not continues_character(start[size]) { return size }
  }

  // This isn't UTF-8, so there's no character to keep whole.
  start.size
}

fn continues_character(byte: u8) -> Bool { (byte & 0xc0) == 0x80 }

// Whether a preview should give that many bytes of a caption, in a buffer with that much room.
pub spec fn is_cut(size: Int, caption: [u8], room: Int) -> Bool {
  if caption.size <= room {
    size == caption.size
  } else if is_clean_cut(size, caption, room) {
    every longer in size + 1..=room { not is_clean_cut(longer, caption, room) }
  } else {
    size == room and every other in 0..=room { not is_clean_cut(other, caption, room) }
  }
}

spec fn is_clean_cut(size: Int, caption: [u8], room: Int) -> Bool {
  room - 3 <= size <= room and caption.get(size) is some(next) and not (0x80 <= next <= 0xbf)
}
