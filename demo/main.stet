// A tiny audio guide. It packs a gallery's captions, and shows the ones that a visitor keys in.

import captions

const gallery: List<Text> = [
  "Welcome to the harbor museum. Key in the number beside any exhibit to hear about it.",
  "A ship's bell, cast in bronze in 1782. It lay in the mud of the estuary for two centuries.",
  "",  // This exhibit is away on loan.
  "The lighthouse keeper's log. On the night of the great storm, he wrote only the word \"wind\".",
  "A sailor's valentine, made of some nine hundred shells and brought home from Barbados.",
  "The last of the harbor's herring boats. She was built on this beach, without any drawings.",
]

fn main() {
  // This is done once, ahead of time. The bytes are all that the guide has to store.
  packed = captions.pack(gallery.map(caption => caption.bytes))

  // The guide opens them as it starts, and keeps one buffer for every caption.
  reader = captions.open(packed)
  var buffer = List.filled(reader.longest, u8(0))
  for exhibit in [4, 1, 2, 17] {
    size = reader.read(exhibit, edit buffer) catch error {
      Console.print("{exhibit}: {error}")
      continue
    }

    Console.print(
      "{exhibit}: {if size == 0 { "(no caption)" } else { buffer[..size].utf8_lossy() }}"
    )
  }
}
