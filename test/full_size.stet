// Runs 100,000 captions of about 300 bytes each through the public calls, and prints how long each
// job took. It fails if any answer is wrong, or if a job takes too long.

import captions
import codec
import random
import sha256

const caption_count = 100_000
const time_limit = 3s

const vocabulary = """
  the the the the of of of and and in in a a was was by from with for its this is on to at
  bronze marble silver oak linen glazed carved painted woven gilded vessel portrait altar mask
  chair map coin figure workshop temple harbor merchant queen century river northern early
  found made given restored buried traded shows probably unknown Roman Flemish Kyoto Benin
  Zürich São Étienne 1482 1760 1903 (detail), BC. wood, stone. gold; Mrs. Quincy's "Jubilee"
  """

type Failure { problem: Text }

Failure is Shown {
  fn text(self) -> Text { @problem }
}

// Times a job, whose stages together have to stay within the limit.
type Job { name: Text, started: MonotonicTime, stage_started: MonotonicTime }

fn Job.start(name: Str) -> Job {
  now = Clock.monotonic()
  Job { name, started: now, stage_started: now }
}

fn Job.end_stage(edit self, stage: Str) {
  now = Clock.monotonic()
  Console.print("{@name}: {stage} in {(now - @stage_started).ms()} ms")
  if now - @started > time_limit { fail @failure("took more than {time_limit}") }
  @stage_started = now
}

fn Job.failure(self, problem: Str) -> Failure { Failure { problem: "{@name}: {problem}" } }

fn print_sizes(name: Str, collection: [List<u8>], packed: [u8]) {
  total = collection.sum(caption => caption.size)
  Console.print("{name}: {total.with_commas()} bytes became {packed.size.with_commas()}")
}

fn invented_prose(edit rng: random.Rng, words: [Str]) -> List<u8> {
  var caption = List<u8>()
  size = if rng.below(100) == 0 { 0 } else { rng.between(50, 550) }
  while caption.size < size {
    caption.extend(words[rng.below(words.size)])

    // A stray byte now and then gives the code some long words.
    caption.push(if rng.below(500) == 0 { u8(rng.below(256)) } else { ' ' })
  }

  caption
}

// Packs a plain list, and reads it back in a shuffled order. The fingerprint is the start of the
// SHA-256 of the pack that the first version of this package wrote.
fn check_plain_list(name: Str, fingerprint: Str, collection: [List<u8>]) {
  var order = List.filled_by(collection.size, number => number), rng = random.new(2)
  rng.shuffle(edit order)

  var job = Job.start(name)
  packed = captions.pack(collection.map(caption => caption[..]))
  job.end_stage("packed")

  reader = captions.open(packed)
  var buffer = List.filled(reader.longest, u8(0))
  for number in order {
    size = reader.read(number, edit buffer)
    if buffer[..size] != collection[number] {
      fail job.failure("caption {number} didn't read back")
    }
  }

  job.end_stage("read")
  print_sizes(name, collection, packed)

  digest = codec.hex(sha256.sha256(packed))
  if not digest.starts_with(fingerprint) { fail job.failure("the pack has changed, to {digest}") }
}

fn scattered_number(position: Int) -> Int { 9973 * position + position % 7 }

fn scattered_exhibits(collection: [List<u8>]) -> List<captions.Exhibit> {
  List.filled_by(collection.size, at => (scattered_number(at), collection[at][..]))
}

// Packs shuffled exhibits, and steps through them in order to read each.
fn check_numbered(collection: [List<u8>]) {
  var exhibits = scattered_exhibits(collection), rng = random.new(2)
  rng.shuffle(edit exhibits)

  var job = Job.start("numbered")
  packed = captions.pack_numbered(exhibits)
  job.end_stage("packed")

  reader = captions.open(packed)
  var buffer = List.filled(reader.longest, u8(0)), number = -1
  for position, caption in collection {
    if reader.next(number) != scattered_number(position) {
      fail job.failure("the step up from {number} is wrong")
    }

    number = scattered_number(position)
    size = reader.read(number, edit buffer)
    if buffer[..size] != caption { fail job.failure("caption {number} didn't read back") }
  }

  if number != 997_290_031 or reader.next(number) is not none {
    fail job.failure("the steps don't end at the last exhibit")
  }

  job.end_stage("read")
  print_sizes(job.name, collection, packed)
}

// Prose is either empty or longer than a line, so a few captions are cut to sizes around a line's.
fn ascii_captions(prose: [List<u8>]) -> List<List<u8>> {
  List.filled_by(prose.size, at => {
    caption = if at % 10_000 <= 40 { prose[at].first_items(at % 10_000) } else { prose[at][..] }
    caption.map(byte => byte & 0x7f)
  })
}

// Steps through numbered exhibits, and previews each in a line of 32 bytes.
fn check_previews(collection: [List<u8>]) {
  exhibits = scattered_exhibits(collection)

  var job = Job.start("previews")
  packed = captions.pack_numbered(exhibits)
  job.end_stage("packed")

  reader = captions.open(packed)
  var line = [u8(0); 32], number = -1
  for caption in collection {
    number = reader.next(number) else fail job.failure("no step from {number}")
    preview = reader.preview(number, edit line)
    if line[..preview.size] != caption.first_items(32) or preview.has_more != (caption.size > 32) {
      fail job.failure("caption {number} has the wrong preview")
    }
  }

  if reader.next(number) is not none { fail job.failure("the steps don't end at the last exhibit") }
  job.end_stage("previewed")
  print_sizes(job.name, collection, packed)
}

fn is_too_small(reader: captions.Reader, number: Int, edit buffer: [u8]) -> Bool {
  _ = reader.read(number, edit buffer) catch error { return error is :buffer_too_small }
  false
}

// Tries buffers that each caption just doesn't fit in, or only just does. These are the slowest,
// since a caption is gone through to its end before it's written. Each round has the whole limit.
fn check_tight_buffers(name: Str, collection: [List<u8>]) {
  packed = captions.pack(collection.map(caption => caption[..]))
  reader = captions.open(packed)
  dots = List.filled(reader.longest, u8('.'))
  var buffer = copy dots

  var job = Job.start("{name}, a byte short")
  for number, caption in collection {
    if caption.is_empty() { continue }
    is_refused = is_too_small(reader, number, edit buffer[..caption.size - 1])
    if not is_refused or buffer[..caption.size] != dots[..caption.size] {
      fail job.failure("caption {number} wasn't refused cleanly")
    }
  }

  job.end_stage("refused")

  job = Job.start("{name}, just fitting")
  for number, caption in collection {
    size = reader.read(number, edit buffer[..caption.size])
    if buffer[..size] != caption { fail job.failure("caption {number} didn't read back") }
    buffer[..size].fill('.')
  }

  job.end_stage("read")

  job = Job.start("{name}, just fitting")
  for number, caption in collection {
    preview = reader.preview(number, edit buffer[..caption.size])
    if buffer[..preview.size] != caption or preview.has_more {
      fail job.failure("caption {number} has the wrong preview")
    }
  }

  job.end_stage("previewed")
}

fn main() {
  var rng = random.new(1)
  words = vocabulary.words().list()
  prose = List.filled_by(caption_count, _ => invented_prose(edit rng, words))
  check_plain_list("prose", "70a881eb675bd0ee", prose)
  check_numbered(prose)
  check_previews(ascii_captions(prose))
  check_plain_list(
    "random bytes",
    "31f393dd303ab55b",
    List.filled_by(caption_count, _ => rng.bytes(300)),
  )
  check_plain_list(
    "one symbol",
    "4b3ffac399c09150",
    List.filled(caption_count, List.filled(300, u8('a'))),
  )

  huge = [rng.bytes(300 * caption_count)]
  check_plain_list("one huge caption", "709c627fb87e6bb1", huge)
  check_tight_buffers("prose", prose)
  check_tight_buffers("one huge caption", huge)
}
