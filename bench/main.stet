// Times the whole job as a caller would do it: pack a collection, open it, and read every caption
// into one buffer in a shuffled order, 30 times over.
//
//     stet build bench/main.stet -o tmp/bench && tmp/bench [LOAD]
//
// Standard output has only the answers, so that `stet profile` can compare two builds.

import captions
import random

type Load = prose | short | tiny | random_bytes | skewed_bytes | one_symbol | one_huge

const caption_count = 100_000

const common_words = """
  the the the the the the of of of of and and and in in a a a was was by from with for its this is
  on to at it as that were which
  """

const other_words = """
  bronze marble silver oak linen glazed carved painted woven gilded vessel portrait altar mask
  chair map coin figure workshop temple harbor merchant queen century river northern early late
  found made given restored buried traded shows probably unknown collection surface pattern ivory
  landscape ceremony fragment inscription acquired exhibition technique original daughter border
  jewel lacquer porcelain tapestry household visitors notice between during after before small blue
  """

const names = """
  Roman Flemish Kyoto Benin Venice Delft Ottoman Ming Andes Nile Paris Lagos Hudson Qing Jaipur
  Zürich Étienne Dürer Cézanne Miró Kraków Gaudí Besançon Ångström Dvořák (detail) Wren's "Unity"
  """

fn invented_prose(edit rng: random.Rng, words: [List<Str>], size: Int) -> List<u8> {
  var caption = List<u8>(), starts_sentence = true
  caption.reserve_exact(size + 16)
  while caption.size < size {
    word_at = caption.size
    match rng.below(100) {
      0 => caption.extend("{rng.between(1200, 2000)}")
      1..=3 => caption.extend(words[2][rng.below(words[2].size)])
      4..=49 => caption.extend(words[0][rng.below(words[0].size)])
      else => caption.extend(words[1][rng.below(words[1].size)])
    }

    if starts_sentence { caption[word_at] = caption[word_at].upper_ascii() }
    starts_sentence = rng.below(14) == 0
    if starts_sentence { caption.push('.') } else if rng.below(14) == 0 { caption.push(',') }
    caption.push(if rng.below(2000) == 0 { u8(rng.below(256)) } else { ' ' })
  }

  caption
}

fn invented(load: Load) -> List<List<u8>> {
  var rng = random.new(1)
  words: List<List<Str>> = [
    common_words.words().list(),
    other_words.words().list(),
    names.words().list(),
  ]

  match load {
    :prose => List.filled_by(caption_count, _ => {
      invented_prose(edit rng, words, if rng.below(100) == 0 { 0 } else { rng.between(50, 550) })
    })
    :short => List.filled_by(caption_count, _ => invented_prose(edit rng, words, rng.below(40)))
    :tiny => List.filled_by(3, _ => invented_prose(edit rng, words, 30))
    :random_bytes => List.filled_by(caption_count, _ => rng.bytes(300))
    :skewed_bytes => List.filled_by(caption_count, _ => {
      List.filled_by(300, _ => u8(rng.below(1 + rng.below(256))))
    })
    :one_symbol => List.filled(caption_count, List.filled(300, u8('a')))
    :one_huge => [invented_prose(edit rng, words, 300 * caption_count)]
  }
}

fn main() -> u8 {
  load = Load.from_name(Env.args().first()?.utf8() else "prose") else {
    Log.line("the loads are {Load.all}")
    return 2
  }

  collection = invented(load)
  texts = collection.map(caption => caption[..])
  var order = List.filled_by(texts.size, number => number), rng = random.new(2)
  rng.shuffle(edit order)

  jobs = if load is :tiny { 30_000 } else { 30 }
  var packing = 0s, reading = 0s, packed_size = 0, checksum = 0
  for _ in 0..jobs {
    start = Clock.monotonic()
    packed = captions.pack(texts)
    packed_at = Clock.monotonic()

    reader = captions.open(packed)
    var buffer = List.filled(reader.longest, u8(0))
    for number in order {
      size = reader.read(number, edit buffer)
      if size > 0 { checksum += size + buffer[size / 2] + buffer[size - 1] }
    }

    packing += packed_at - start
    reading += Clock.monotonic() - packed_at
    packed_size = packed.size
  }

  Console.print("{texts.sum(text => text.size)} bytes became {packed_size}, checksum {checksum}")
  Log.line("a job packs in {packing.micros() / jobs} us, and reads in {reading.micros() / jobs} us")
  0
}
