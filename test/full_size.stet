// Packs 100,000 captions of about 300 bytes each, reads them all back in a shuffled order, and
// prints how long that took. It fails if any caption differs, if that took too long, or if a pack
// isn't the one that the first version of this package wrote. It also packs them under scattered
// exhibit numbers, and steps through those to read or preview each. Last, it tries buffers that
// each caption only just fits in, or just doesn't.

import captions
import codec
import random
import sha256

const caption_count = 100_000
const time_limit = 3s

const vocabulary = """
  the the the the of of of and and in in a a was was by from with for its this is on to at
  bronze marble silver oak linen glazed carved painted woven gilded vessel portrait altar mask
  chair map coin figure workshop temple harbor merchant queen century river northern early
  found made given restored buried traded shows probably unknown Roman Flemish Kyoto Benin
  Zürich São Étienne 1482 1760 1903 (detail), BC. wood, stone. gold; Mrs. Quincy's "Jubilee"
  """

type Failure { problem: Text }

Failure is Shown {
  fn text(self) -> Text { @problem }
}

fn invented_prose(edit rng: random.Rng, words: [Str]) -> List<u8> {
  var caption = List<u8>()
  size = if rng.below(100) == 0 { 0 } else { rng.between(50, 550) }
  while caption.size < size {
    caption.extend(words[rng.below(words.size)])

    // A stray byte now and then gives the code some long words.
    caption.push(if rng.below(500) == 0 { u8(rng.below(256)) } else { ' ' })
  }

  caption
}

// The fingerprint is the start of the pack's SHA-256.
fn measure(name: Str, fingerprint: Str, collection: [List<u8>]) {
  var order = List.filled_by(collection.size, number => number), rng = random.new(2)
  rng.shuffle(edit order)

  start = Clock.monotonic()
  packed = captions.pack(collection.map(caption => caption[..]))
  packed_at = Clock.monotonic()

  reader = captions.open(packed)
  var buffer = List.filled(reader.longest, u8(0))
  for number in order {
    size = reader.read(number, edit buffer)
    if buffer[..size] != collection[number] {
      fail Failure { problem: "{name}: caption {number} didn't read back" }
    }
  }

  end = Clock.monotonic()
  total = collection.sum(caption => caption.size)
  Console.print("{name}: {total.with_commas()} bytes became {packed.size.with_commas()}")
  Console.print("  packed in {(packed_at - start).ms()} ms, read in {(end - packed_at).ms()} ms")
  if end - start > time_limit {
    fail Failure { problem: "{name}: took more than {time_limit}" }
  }

  digest = codec.hex(sha256.sha256(packed))
  if not digest.starts_with(fingerprint) {
    fail Failure { problem: "{name}: the pack has changed, to {digest}" }
  }
}

fn scattered_number(position: Int) -> Int { 9973 * position + position % 7 }

fn measure_numbered(collection: [List<u8>]) {
  var exhibits = List.filled_by(collection.size, at => (scattered_number(at), collection[at][..]))
  var rng = random.new(2)
  rng.shuffle(edit exhibits)

  start = Clock.monotonic()
  packed = captions.pack_numbered(exhibits)
  packed_at = Clock.monotonic()

  reader = captions.open(packed)
  var buffer = List.filled(reader.longest, u8(0)), number = -1
  for position, caption in collection {
    if reader.next(number) != scattered_number(position) {
      fail Failure { problem: "numbered: the step up from {number} is wrong" }
    }

    number = scattered_number(position)
    size = reader.read(number, edit buffer)
    if buffer[..size] != caption {
      fail Failure { problem: "numbered: caption {number} didn't read back" }
    }
  }

  if number != 997_290_031 or reader.next(number) is not none {
    fail Failure { problem: "numbered: the steps don't end at the last exhibit" }
  }

  end = Clock.monotonic()
  Console.print("numbered: the same captions became {packed.size.with_commas()}")
  Console.print("  packed in {(packed_at - start).ms()} ms, read in {(end - packed_at).ms()} ms")
  if end - start > time_limit {
    fail Failure { problem: "numbered: took more than {time_limit}" }
  }
}

// Prose is either empty or longer than a line, so a few captions are cut to sizes around a line's.
fn ascii_captions(prose: [List<u8>]) -> List<List<u8>> {
  List.filled_by(prose.size, at => {
    caption = if at % 10_000 <= 40 { prose[at].first_items(at % 10_000) } else { prose[at][..] }
    caption.map(byte => byte & 0x7f)
  })
}

fn measure_previews(collection: [List<u8>]) {
  exhibits = List.filled_by(collection.size, at => (scattered_number(at), collection[at][..]))

  start = Clock.monotonic()
  packed = captions.pack_numbered(exhibits)
  packed_at = Clock.monotonic()

  reader = captions.open(packed)
  var line = [u8(0); 32], number = -1
  for caption in collection {
    number = reader.next(number) else fail Failure { problem: "previews: no step from {number}" }
    preview = reader.preview(number, edit line)
    if line[..preview.size] != caption.first_items(32) or preview.has_more != (caption.size > 32) {
      fail Failure { problem: "previews: caption {number} has the wrong preview" }
    }
  }

  if reader.next(number) is not none {
    fail Failure { problem: "previews: the steps don't end at the last exhibit" }
  }

  end = Clock.monotonic()
  total = collection.sum(caption => caption.size)
  Console.print("previews: {total.with_commas()} bytes became {packed.size.with_commas()}")
  Console.print("  packed in {(packed_at - start).ms()} ms, shown in {(end - packed_at).ms()} ms")
  if end - start > time_limit {
    fail Failure { problem: "previews: took more than {time_limit}" }
  }
}

fn is_too_small(reader: captions.Reader, number: Int, edit buffer: [u8]) -> Bool {
  _ = reader.read(number, edit buffer) catch error { return error is :buffer_too_small }
  false
}

// These are the slowest buffers, since a caption is gone through to its end before it's written.
fn measure_tight_buffers(name: Str, collection: [List<u8>]) {
  packed = captions.pack(collection.map(caption => caption[..]))
  reader = captions.open(packed)
  dots = List.filled(reader.longest, u8('.'))
  var buffer = copy dots

  start = Clock.monotonic()
  for number, caption in collection {
    if caption.is_empty() { continue }
    is_refused = is_too_small(reader, number, edit buffer[..caption.size - 1])
    if not is_refused or buffer[..caption.size] != dots[..caption.size] {
      fail Failure { problem: "{name}: caption {number} wasn't refused cleanly" }
    }
  }

  refused_at = Clock.monotonic()
  for number, caption in collection {
    size = reader.read(number, edit buffer[..caption.size])
    if buffer[..size] != caption {
      fail Failure { problem: "{name}: caption {number} didn't read back" }
    }

    buffer[..size].fill('.')
  }

  read_at = Clock.monotonic()
  for number, caption in collection {
    preview = reader.preview(number, edit buffer[..caption.size])
    if buffer[..preview.size] != caption or preview.has_more {
      fail Failure { problem: "{name}: caption {number} has the wrong preview" }
    }
  }

  (refusing, reading, showing) =
    (refused_at - start, read_at - refused_at, Clock.monotonic() - read_at)
  Console.print("{name}, in tight buffers:")
  Console.print(
    "  refused in {refusing.ms()} ms, read in {reading.ms()} ms, shown in {showing.ms()} ms"
  )
  if max(refusing, max(reading, showing)) > time_limit {
    fail Failure { problem: "{name}: tight buffers took more than {time_limit}" }
  }
}

fn main() {
  var rng = random.new(1)
  words = vocabulary.words().list()
  prose = List.filled_by(caption_count, _ => invented_prose(edit rng, words))
  measure("prose", "70a881eb675bd0ee", prose)
  measure_numbered(prose)
  measure_previews(ascii_captions(prose))
  measure("random bytes", "31f393dd303ab55b", List.filled_by(caption_count, _ => rng.bytes(300)))
  measure("one symbol", "4b3ffac399c09150", List.filled(caption_count, List.filled(300, u8('a'))))

  huge = [rng.bytes(300 * caption_count)]
  measure("one huge caption", "709c627fb87e6bb1", huge)
  measure_tight_buffers("prose", prose)
  measure_tight_buffers("one huge caption", huge)
}
