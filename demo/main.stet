// A tiny audio guide. It packs a gallery's captions, lists a line of each, and shows the ones that
// a visitor keys in or reaches by the arrow keys.

import captions

const gallery: List<(Int, Text)> = [
  (1, "Welcome to the harbor museum. Key in the number beside any exhibit to hear about it."),
  (101, "A ship's bell, cast in bronze in 1782. It lay in the estuary's mud for two centuries."),
  (102, ""),  // This exhibit is away on loan.
  (204, "The lighthouse keeper's log. On the night of the great storm, he wrote only \"wind\"."),
  (205, "A sailor's valentine, made of some nine hundred shells and brought home from Barbados."),
  (90_210, "The last of the harbor's herring boats, built on this beach without any drawings."),
]

// How many bytes a line of the menu holds.
const line_size = 32

fn main() {
  // This is done once, ahead of time. The bytes are all that the guide has to store.
  packed = captions.pack_numbered(gallery.map(((number, caption)) => (number, caption.bytes)))

  // The guide opens them as it starts.
  reader = captions.open(packed)
  list_gallery(reader)

  // It keeps one buffer for every caption that's shown in full.
  var buffer = List.filled(reader.longest, u8(0))
  for exhibit in [205, 101, 102, 103] { show(reader, exhibit, edit buffer) }

  // The arrow keys work from any number, even one that was mistyped.
  if reader.next(103) is some(exhibit) { show(reader, exhibit, edit buffer) }
  if reader.previous(101) is some(exhibit) { show(reader, exhibit, edit buffer) }
}

// The menu only needs room for one line, however long the captions are.
fn list_gallery(reader: captions.Reader) {
  var line = [u8(0); line_size], at = -1
  while reader.next(at) is some(exhibit) {
    at = exhibit
    preview = reader.preview(exhibit, edit line) catch error {
      Console.print("{exhibit}: {error}")
      continue
    }

    text = line[..preview.size]
    shown = if preview.has_more { "{text.utf8_lossy()}…" } else { as_shown(text) }
    Console.print("{exhibit}: {shown}")
  }

  Console.print("")
}

fn show(reader: captions.Reader, exhibit: Int, edit buffer: [u8]) {
  size = reader.read(exhibit, edit buffer) catch error {
    Console.print("{exhibit}: {error}")
    return
  }

  Console.print("{exhibit}: {as_shown(buffer[..size])}")
}

fn as_shown(caption: [u8]) -> Text {
  if caption.is_empty() { "(no caption)" } else { caption.utf8_lossy() }
}
