import random
import sim
import tasks
import ./samples { bytes_of, lengths_of, random_caption, random_lengths }

// Compares the encoder, with and without its table of pairs, with spelling out each code.
fn expect_spelled(code: Code, captions: [List<u8>], start: Position) {
  var spelled = "0".repeat(start % 8), boundaries: List<Position> = [start]
  for caption in captions {
    for byte in caption {
      spelled.add(Int(code.words[byte]).to_radix(2, code.lengths[byte]))
    }

    boundaries.push(start - start % 8 + spelled.size)
  }

  for expected_bytes in [0, min_size_for_pairs] {
    var output = List.filled(spelled.size / 8, u8(0xaa))
    encoded =
      Encoder(code, expected_bytes).encode(captions.map(text => text[..]), start, edit output)
    expect encoded.boundaries == boundaries
    expect output + [encoded.leftover] == bytes_of(spelled + "0")
  }
}

test "a caption's bits are its bytes' codes, end to end" (seed: u32, size: u8, start: u16) {
  code = Code(random_lengths(seed))
  expect_spelled(code, [random_caption(code.lengths, seed, size)], start)
}

test "captions of every small size follow each other with no gaps" (seed: u32, start: u16) {
  code = Code(random_lengths(seed))
  var captions = List.filled_by(26, size => random_caption(code.lengths, seed +% u32(size), size))
  var rng = random.new(seed)
  rng.shuffle(edit captions)
  expect_spelled(code, captions, start)
}

test "fields and pairs that just fit, and that just don't" {
  // Byte n has a code of n + 1 bits.
  code = Code(lengths_of([1, 2, 3, 4, 5, 6, 7, 8, 9, 10, 11, 12, 13, 14, 15, 15]))
  groups: List<List<u8>> = [
    [6, 6, 6, 6, 6, 6, 6, 6],
    [6, 6, 6, 6, 6, 6, 6, 7],
    [11, 11, 0, 0, 0, 0, 0, 0],
    [11, 12, 0, 0, 0, 0, 0, 0],
    [15, 15, 15, 15, 15, 15, 15, 15],
  ]

  expect_spelled(code, groups.map(group => group.repeat(5)), each(0..8))
}

test "a byte that has no code isn't skipped" {
  encoder = Encoder(Code(lengths_of([1, 1])), each(0, min_size_for_pairs))
  var caption = [u8(0); 9]
  caption[each(0, 1, 8)] = 2
  sim.allow_panics(1)
  expect tasks.isolated(() => {
    var output = [u8(0); 20]
    encoder.encode([caption], 0, edit output).leftover
  }) fails tasks.StopReport { reason: :panic, .. }
}
