// A tiny audio guide. It packs a gallery's captions, and shows the ones that a visitor keys in or
// reaches by the arrow keys.

import captions

const gallery: List<(Int, Text)> = [
  (1, "Welcome to the harbor museum. Key in the number beside any exhibit to hear about it."),
  (101, "A ship's bell, cast in bronze in 1782. It lay in the estuary's mud for two centuries."),
  (102, ""),  // This exhibit is away on loan.
  (204, "The lighthouse keeper's log. On the night of the great storm, he wrote only \"wind\"."),
  (205, "A sailor's valentine, made of some nine hundred shells and brought home from Barbados."),
  (90_210, "The last of the harbor's herring boats, built on this beach without any drawings."),
]

fn main() {
  // This is done once, ahead of time. The bytes are all that the guide has to store.
  packed = captions.pack_numbered(gallery.map(((number, caption)) => (number, caption.bytes)))

  // The guide opens them as it starts, and keeps one buffer for every caption.
  reader = captions.open(packed)
  var buffer = List.filled(reader.longest, u8(0))
  for exhibit in [205, 101, 102, 103] { show(reader, exhibit, edit buffer) }

  // The arrow keys work from any number, even one that was mistyped.
  if reader.next(103) is some(exhibit) { show(reader, exhibit, edit buffer) }
  if reader.previous(101) is some(exhibit) { show(reader, exhibit, edit buffer) }
}

fn show(reader: captions.Reader, exhibit: Int, edit buffer: [u8]) {
  size = reader.read(exhibit, edit buffer) catch error {
    Console.print("{exhibit}: {error}")
    return
  }

  Console.print("{exhibit}: {if size == 0 { "(no caption)" } else { buffer[..size].utf8_lossy() }}")
}
