# Pocket Caption Coder

A Stet package that packs a collection of captions under one shared Huffman code, and reads back any one of them without touching the rest. Its decoding tables take 6,672 bytes, and neither opening a pack nor reading a caption allocates.

Add it to a program with `stet add PATH/TO/THIS/FOLDER museum/captions`, and then:

```stet
import museum/captions

fn main() {
  // allow(slow-guard): pack adds up the captions' sizes, which takes far less than packing them.
  packed = captions.pack(["A ship's bell, 1782.", "", "A sailor's valentine."])

  reader = captions.open(packed)
  var buffer = List.filled(reader.longest, u8(0))
  size = reader.read(2, edit buffer)
  Console.print(buffer[..size].utf8_lossy())  // A sailor's valentine.
}
```

| Call | What it does |
|-|-|
| `pack(captions)` | Returns the packed bytes. A caption can be any bytes, and its number is its position, from 0. For a list of Texts, pass `texts.map(text => text.bytes)`. A large collection is packed on all cores, in runs of at least 256 captions, and to the same bytes as on one. |
| `open(packed)` | Returns a `Reader`, which borrows the bytes. It fails with an `OpenError` if the header, the code lengths or the pack's size is impossible. |
| `reader.count`, `reader.longest` | How many captions there are, and the size of a buffer that holds any of them. |
| `reader.read(number, edit buffer)` | Decodes a caption into the buffer, and returns its size. It fails with a `ReadError` for an unknown number, too small a buffer, or a caption that runs past its bounds or has bits that aren't a code. |

There's no checksum, so damage that leaves a caption well formed gives wrong text. demo/main.stet is a tiny audio guide: build it with `stet build demo/main.stet -o tmp/demo`, and run `tmp/demo`.

## How it works
- **The code** is the smallest with no word over 15 bits, found by package-merge. Only its lengths are stored, in a header of 156 bytes. The format is at the top of captions.stet.
- **The index** has a position for every 32 captions and a short offset for each, which is about two bytes a caption. It finds any caption in constant time.
- **The packer** counts and encodes two bytes at a time, in parts of about a megabyte. A part's counts say where the next one starts, so each is written straight to its place. It needs 128 KB of stack on each thread.
- **The decoder** looks up 11 bits at a time, which gives one or two bytes. Longer codes go through a second table.
- **A read** decodes four stretches of the caption side by side, in about 3 KB of stack. Three of them guess where a code starts, and a guess is only used if the stretch before it ends exactly there (src/lanes.stet).

## Speed
bench/main.stet packs 100,000 invented captions from 30.1 MB into 17.1 MB, and reads them all back in a shuffled order. On a shared Xeon server, packing takes about 11 ms on four cores or 30 ms on one, and reading takes about 60 ms on one. A third of that is waiting for memory. The file says how to run it, and has some unusual loads too.

## What's proved
- Once a pack is open, `read` never panics, hangs or allocates, however damaged the bytes are.
- `read` reports an unknown number exactly when the number is out of range, and never calls a buffer of `longest` bytes too small. The size that it returns is within the buffer and within `longest`.
- `read` refuses a caption if the positions found for it are backward or outside the coded text.
- A set of code lengths is accepted exactly when it's a complete code, a lone one-bit code or no code at all, and `open` refuses a pack with any other.
- `open` never hangs or allocates, and neither `count` nor `longest` can be more than the pack's size in bits.

None of that says that the text is right, or that a good pack is accepted.

## What's only tested
- Captions read back exactly and in any order, whatever happens to the other captions' bits.
- The tables agree with a plain bit-by-bit walk: on every 15-bit pattern of generated and extreme codes, and on whole captions and noise, including where a code runs past a caption's end. So do the four stretches, whether their guesses are right or wrong.
- A pack has the same bytes as a plain packer's, however it's divided into parts, and four full-size packs are those that the first version wrote.
- The code is the smallest within the limit, by comparison with a search of every shape of tree.
- The stored lengths and the index's positions are read as they were written, and the tables fit in 7 KiB.
- `pack` and `open` don't panic. Their indexes and arithmetic are checked at run time, as is the packer's own code, which has to be possible and to cover every byte.
