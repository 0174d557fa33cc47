// Decodes four stretches of one caption side by side, since each lookup has to wait for the last.
//
// Nothing records where a code starts in the middle of a caption, so each lane but the first has to
// guess. A Huffman code that's read from the wrong bit soon falls into step, so a lane starts a
// little early, warms up, and takes the position that it reaches as its start. The lane before it
// then runs up to that position. A lane's symbols are only used if the decoding so far has ended
// exactly at its start, and any gap is decoded without lanes. So a bad guess only costs time.
//
// Each lane reads its own copy of its bits, with a run of ones written at its limit. Those look up
// an entry that uses no bits, so the lane waits there for the others, with no test for its limit.

part of decoder

// The lanes and the warm-up's rounds are written out where a loop would need an invariant for each.
const lane_count = 4

// A round is one load and its lookups. After two, about 49 guesses in 50 are right in prose.
const warm_up_rounds = 2

// A batch is the bits that the lanes share at one time. Lanes don't pay on a smaller one than this.
const min_batch = 256

// A lane has room for its share of this many bits, and for the symbols of this many rounds, with
// its warm-up on top.
const max_batch = 2900
const max_expected_rounds = 20

// Each lane has this many bytes in each of the buffers.
const region = 256
type Buffer = [u8; lane_count * region]

// A lane's bits are copied in pieces of this many bytes.
const piece_size = min_batch / 8
const copied_size = 4 * piece_size

// A round can decode a long code, and then two symbols for each lookup. It may store one more.
const max_round_symbols = 1 + 2 * lookups_per_load
const max_count = region - 1

// It uses the long code's bits, and a number of others that fits in six bits.
const max_round_bits = max_length + 63
const max_at = 8 * copied_size + max_round_bits

type Lane {
  // The bit of the caption at which its copy begins.
  origin: Int where 0 <= it < 1 << 60,

  // The bit of its copy that it has reached, and how many symbols it has decoded.
  at: Int where 0 <= it <= max_at,
  count: Int where 0 <= it <= max_count = 0,
}

type Lanes = [Lane; lane_count]

fn Lane.position(self) -> Int { @origin + @at }

// Decodes batches until fewer bits are left than one needs.
simd fn Decoder.decode_batches(
  self,
  bytes: [u8],
  start: Int,
  end: Int,
  edit output: [u8],
) -> Progress fails DecodeError {
  require 0 <= start <= end <= 8 * bytes.size
  claim never panics
  claim if succeeds { result.at <= end and result.written <= output.size }
  claim if succeeds {
    advances(@lengths, bytes, start, [], result.at, output[..result.written])
      and is_untouched(output, old output, result.written)
  }

  claim if fails error {
    walk.walk(@lengths, bytes, start, end, output.size).error == error
  }

  var copies: Buffer = [0; lane_count * region], symbols: Buffer = [0; lane_count * region]
  var done = Progress { at: start, written: 0 }
  while end - done.at >= min_batch {
    // Without these bounds, `stet add` warns that the loop may not end.
    invariant done.at <= end and done.written <= output.size
    invariant advances(@lengths, bytes, start, [], done.at, output[..done.written])
    decreases end - done.at

    stop = min(end, done.at + min(max_batch, lane_count * max_expected_rounds * @round_bits))
    var lanes = @warm_lanes(bytes, done.at, stop, edit copies, edit symbols)

    // Lane k is to decode from bound k up to the next.
    bounds = [done.at, lanes[1].position(), lanes[2].position(), lanes[3].position(), stop]
    spec (warm, warm_symbols, clean) = (lanes, symbols, copies)
    @run_to_limits(edit lanes, bounds, edit copies, edit symbols)
    prove every k in 0..lane_count {
      may_spell(
        @lengths,
        bytes,
        bounds[k],
        lanes[k].position(),
        lanes[k].found(k, symbols),
        min(bounds[k + 1], stop),
      )
    } by {
      stays(@lengths, clean, 8 * region * k + warm[k].at, [])
      prove k == 0 or (bounds[k] == warm[k].position() and warm[k].found(k, warm_symbols) == [])

      lane_is_true(
        @lengths,
        bytes,
        k,
        bounds[k],
        min(bounds[k + 1], stop),
        warm[k],
        warm_symbols,
        clean,
        lanes[k],
        symbols,
        copies,
      )
    }

    for k in 0..lane_count {
      // Whatever the lanes found, the decoding reaches each bound in turn, and so the batch ends.
      invariant k == 0 or done.at >= min(bounds[k], stop)

      // Whether a guess was used or not, the output is what the bits so far spell.
      invariant done.written <= output.size
        and advances(@lengths, bytes, start, [], done.at, output[..done.written])

      limit = min(bounds[k + 1], stop)
      if done.at == bounds[k] {
        found = symbols[k * region..k * region + lanes[k].count]
        spec had = output[..done.written]
        done = @accept(found, lanes[k].position(), done, limit, edit output, proof_only(bytes))
        proof advances_twice(
          @lengths,
          bytes,
          start,
          [],
          bounds[k],
          had,
          done.at,
          output[..done.written],
        )
      }

      if done.at < limit {
        spec (from, had) = (done.at, output[..done.written])
        proof walk_follows(@lengths, bytes, start, [], from, had, end, output.size)
        done = @decode_without_lanes(bytes, done, limit, end, edit output)
        proof advances_twice(@lengths, bytes, start, [], from, had, done.at, output[..done.written])
      }
    }
  }

  done
}

// Spreads the lanes over a batch, and warms them up. Only the first keeps what it has decoded.
inline fn Decoder.warm_lanes(
  self,
  bytes: [u8],
  start: Int,
  stop: Int,
  edit copies: Buffer,
  edit symbols: Buffer,
) -> Lanes {
  require bytes.size >= piece_size, 0 <= start, stop <= 8 * bytes.size
  require warm_up_rounds * @round_bits <= stop - start <= max_batch
  claim result[0].has_copied(result[1].position()) and result[1].has_copied(result[2].position())
  claim result[2].has_copied(result[3].position()) and result[3].has_copied(stop)
  claim result[0].has_copy(0, copies, bytes) and result[1].has_copy(1, copies, bytes)
  claim result[2].has_copy(2, copies, bytes) and result[3].has_copy(3, copies, bytes)
  claim result[1].count == 0 and result[2].count == 0 and result[3].count == 0
  claim result[0].origin <= start
    and advances(
      @lengths,
      copies,
      start - result[0].origin,
      [],
      result[0].at,
      result[0].found(0, symbols),
    )

  // The lanes overlap by a warm-up, so that they all finish at about the same time.
  even_spacing = (stop - start - warm_up_rounds * @round_bits) / lane_count
  spacing = even_spacing - even_spacing % @grain
  var lanes = [
    start_lane(0, bytes, start, edit copies),
    start_lane(1, bytes, start + spacing, edit copies),
    start_lane(2, bytes, start + 2 * spacing, edit copies),
    start_lane(3, bytes, start + 3 * spacing, edit copies),
  ]

  spec cold = lanes
  @run_each(edit lanes, copies, edit symbols)
  spec (halfway, halfway_symbols) = (lanes, symbols)
  @run_each(edit lanes, copies, edit symbols)
  proof run_twice(@lengths, copies, cold, old symbols, halfway, halfway_symbols, lanes, symbols)

  lanes[1].count = 0
  lanes[2].count = 0
  lanes[3].count = 0
  lanes
}

// Whether the lane's copy reaches a position.
fn Lane.has_copied(self, position: Int) -> Bool { @origin <= position <= @origin + 8 * copied_size }

// Runs the lanes until each is at its limit. One can also pass it, after a bad guess, or stop
// short, if it's full or its bits aren't a code.
inline fn Decoder.run_to_limits(
  self,
  edit lanes: Lanes,
  bounds: [Int; lane_count + 1],
  edit copies: Buffer,
  edit symbols: Buffer,
) {
  require lanes[0].has_copied(bounds[1]), lanes[1].has_copied(bounds[2])
  require lanes[2].has_copied(bounds[3]), lanes[3].has_copied(bounds[4])
  claim have_run(lanes, symbols, old lanes, old symbols, @lengths, copies)
  claim every k in 0..lane_count {
    same_bits(
      copies,
      8 * region * k,
      8 * region * k + bounds[k + 1] - lanes[k].origin,
      old copies,
      0,
    )
  }

  var goal = 0
  for k in 0..lane_count {
    invariant every j in 0..lane_count {
      kept = if j < k { bounds[j + 1] - lanes[j].origin } else { 8 * region }
      same_bits(copies, 8 * region * j, 8 * region * j + kept, old copies, 0)
    }

    limit = bounds[k + 1] - lanes[k].origin
    write_barrier(k, limit, edit copies)
    goal += limit
  }

  var reached = 0

  loop {
    decreases goal - reached

    spec (were, had) = (lanes, symbols)
    @run_each(edit lanes, copies, edit symbols)
    proof run_twice(@lengths, copies, old lanes, old symbols, were, had, lanes, symbols)
    total = lanes[0].at + lanes[1].at + lanes[2].at + lanes[3].at
    if total >= goal or total <= reached { break }
    reached = total
  }
}

inline fn Decoder.run_each(self, edit lanes: Lanes, copies: Buffer, edit symbols: Buffer) {
  claim have_run(lanes, symbols, old lanes, old symbols, @lengths, copies)
  claim every k in 0..lane_count {
    (old lanes)[k].at <= lanes[k].at <= (old lanes)[k].at + max_round_bits
  }

  @run_round(0, edit lanes[0], copies, edit symbols)
  @run_round(1, edit lanes[1], copies, edit symbols)
  @run_round(2, edit lanes[2], copies, edit symbols)
  @run_round(3, edit lanes[3], copies, edit symbols)
}

// Copies the bits from a position on to a lane's region, or as many as there are.
inline fn start_lane(k: Int, bytes: [u8], position: Int, edit copies: Buffer) -> Lane {
  require 0 <= k < lane_count, bytes.size >= piece_size, 0 <= position <= 8 * bytes.size
  claim result.position() == position and result.count == 0 and result.at <= 8 * piece_size
  claim result.at < 8 or result.origin == 8 * (bytes.size - piece_size)
  claim result.has_copy(k, copies, bytes) and only_region_differs(k, copies, old copies)

  last_piece = bytes.size - piece_size
  first = min(position >> 3, last_piece)
  for piece in 0..copied_size / piece_size {
    from = min(first + piece * piece_size, last_piece)
    to = k * region + from - first
    copies[to..to + piece_size].copy_from(bytes[from..from + piece_size])
  }

  Lane { origin: 8 * first, at: position - 8 * first }
}

// A lane can pass its limit by one code, and the ones have to fill the word that it then loads.
inline fn write_barrier(k: Int, limit: Int, edit copies: Buffer) {
  require 0 <= k < lane_count, 0 <= limit <= 8 * copied_size
  claim every at in 0..8 * lane_count * region {
    8 * region * k + limit <= at < 8 * region * (k + 1)
      or bits.bit(copies, at) == bits.bit(old copies, at)
  }

  at = k * region + (limit >> 3)
  copies[at] |= u8(0xff) >> (limit & 7)
  copies.store_le64(at + 1, u64.max_value())
  copies.store_le64(at + 9, u64.max_value())
}

inline fn Decoder.run_round(self, k: Int, edit lane: Lane, copies: Buffer, edit symbols: Buffer) {
  require 0 <= k < lane_count
  claim lane.origin == old lane.origin and old lane.at <= lane.at <= old lane.at + max_round_bits
  claim lane.has_run(k, symbols, old lane, old symbols, @lengths, copies)
  claim only_region_differs(k, symbols, old symbols)

  spec (base, had) = (8 * region * k, lane.found(k, symbols))

  var at = lane.at, count = lane.count
  if at > 8 * copied_size or count > max_count - max_round_symbols { return }
  var window = copies.load_be64(k * region + (at >> 3)) <<% (at & 7)
  proof bits.load_shows(copies, k * region + (at >> 3), at & 7)

  // A barrier's ones make this sum wrap, so one test finds the links that aren't barriers.
  if window +% 256 >= @first_link_window and @symbol_at(window) is some(symbol) {
    proof next_code(@lengths, window, copies, base + at, 57)
    symbols[k * region + count] = symbol
    count += 1
    at += @lengths[symbol]
    window = copies.load_be64(k * region + (at >> 3)) <<% (at & 7)
    proof bits.load_shows(copies, k * region + (at >> 3), at & 7)
  }

  // The widths add up in the low six bits of the steps' total.
  var steps = 0
  for lookup in 0..lookups_per_load {
    invariant 0 <= count <= max_count - 2 * (lookups_per_load - lookup)
    invariant 0 <= steps <= 255 * lookup and steps % 64 <= first_width * lookup

    // The window still has enough of the lane's next bits for the lookups that are left.
    invariant shows(window, copies, base + at + steps % 64, 57 - first_width * lookup)

    prefix = window >> @prefix_shift
    step = @first.steps[prefix]
    spec has = symbols[k * region..k * region + count]
    symbols.store_le16(k * region + count, @first.payloads[prefix])
    proof looks_up_more(
      self,
      window,
      copies,
      57 - first_width * lookup,
      base + lane.at,
      had,
      base + at + steps % 64,
      has,
      symbols[k * region..],
    )
    window = window <<% width_of(step)
    steps += step
    count += count_of(step)
  }

  lane.at = at + (steps & 63)
  lane.count = count
}

// Appends what a lane found from where the decoding has got to, if there's room. A code that ends
// after the limit may have some of the barrier's bits, so it's left out.
inline fn Decoder.accept(
  self,
  found: [u8],
  reached: Int,
  done: Progress,
  limit: Int,
  edit output: [u8],
  bytes: ProofOnly<[u8]>,
) -> Progress {
  proved require may_spell(@lengths, bytes, done.at, reached, found, limit)
  proved require done.written <= output.size, limit < 1 << 60
  claim result.at <= max(limit, done.at) and result.written <= output.size
  claim advances(
    @lengths,
    bytes,
    done.at,
    (old output)[..done.written],
    result.at,
    output[..result.written],
  )
  claim is_untouched(output, old output, result.written)

  var at = reached, count = found.size
  while at > limit and count > 0 {
    // The symbols that are left are the caption's own, if they end within the limit.
    invariant 0 <= count <= found.size
      and may_spell(@lengths, bytes, done.at, at, found[..count], limit)

    count -= 1
    at -= @lengths[found[count]]
  }

  if not (done.at <= at <= limit) or count > output.size - done.written { return done }
  output[done.written..done.written + count].copy_from(found[..count])
  proof spells_within_limit(@lengths, bytes, done.at, at, found[..count], limit)
  Progress { at, written: done.written + count }
}
