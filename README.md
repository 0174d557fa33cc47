# Pocket Caption Coder

When a museum's visitor keys in an exhibit number, the audio guide has to fetch that exhibit's caption from a very small memory. This Stet package does that job. Ahead of time, you pack all of a gallery's captions into one compact list of bytes, under a Huffman code that they share. The guide then reads any one caption from that pack without touching the rest, and without allocating any memory.

## An example
Add the package to your program with `stet add PATH/TO/THIS/FOLDER museum/captions`. This program then packs a gallery, reads one caption and previews another.

```stet
import museum/captions

fn main() {
  packed = captions.pack_numbered([
    (101, "A ship's bell, 1782."),
    (102, ""),
    (205, "A sailor's valentine."),
  ])

  reader = captions.open(packed)
  var buffer = List.filled(reader.longest, u8(0))
  size = reader.read(205, edit buffer)
  Console.print(buffer[..size].utf8_lossy())  // A sailor's valentine.

  // A preview needs no room for the rest of the caption.
  var line = [u8(0); 13]
  preview = reader.preview(101, edit line)
  ending = if preview.has_more { "…" } else { "" }
  Console.print("{line[..preview.size].utf8_lossy()}{ending}")  // A ship's bell…
}
```

`stet add`, and your program's first proof or release, each check this package's proofs again. That takes one to three minutes on four cores, and the results are then cached. Running and building don't wait for it.

For a longer example, demo/main.stet is a tiny audio guide. Build it with `stet build demo/main.stet -o tmp/demo`, and run `tmp/demo`.

## The calls
They're all in captions.stet. Each error that they fail with can be shown as it is, as in `"{error}"`.

| Call | What it does |
|-|-|
| `pack_numbered(exhibits)` | Packs captions under the museum's own exhibit numbers. |
| `pack(captions)` | Packs a plain list of captions, which are numbered from 0. |
| `open(packed)` | Returns a `Reader` for either kind of pack. |
| `reader.count` | Says how many exhibits there are. |
| `reader.longest` | Gives the size of a buffer that holds any caption. |
| `reader.read(number, edit buffer)` | Decodes a whole caption, and returns its size. |
| `reader.preview(number, edit buffer)` | Decodes as much of a caption as fits. |
| `reader.next(number)` | Finds the nearest exhibit number above a number. |
| `reader.previous(number)` | Finds the nearest exhibit number below a number. |

### Packing a gallery
`pack_numbered` takes pairs of an exhibit number and a caption. A number can be from 0 to 999,999,999, and a caption can be any bytes. The same pairs give the same bytes in any order.

It fails with a `PackError` if a number is `out_of_range` or `given_twice`, and that error holds the lowest faulty number. If the numbers are sound but the captions come to 2^52 bytes or more, it fails with `too_large`.

`pack` takes a plain list, and makes what this page calls a plain pack. A caption's exhibit number is then its position, from 0, with no upper limit. For a list of Texts, pass `texts.map(text => text.bytes)`. The captions have to come to fewer than 2^52 bytes, or `pack` panics. Checking that gives your call a warning, which `// allow(slow-guard): why` silences.

A large collection is packed on all cores, in runs of at least 256 captions. The same captions always give the same bytes, however many cores there are.

### Reading a caption
`open` returns a `Reader`, which borrows the pack's bytes. It fails with an `OpenError` if the exhibit numbers, the header, the code lengths or the pack's size is impossible.

`read` decodes a caption into the start of your buffer. It fails with a `ReadError` if no exhibit has that number, if the buffer is too small, or if it finds that the caption is damaged. A damaged caption may run past its bounds, have bits that aren't a code, or be longer than `longest`.

A guide can decode straight into the line that's on show, since an unknown number or too small a buffer leaves the whole buffer alone. **The one failure that can write to the buffer is a read that refuses a damaged caption,** since preventing that would slow every read. Redraw the line after one.

### Previewing a caption
`preview` decodes the start of a caption into a buffer of any size, even 0. It returns a `Preview`, whose `size` says how many bytes it gave and whose `has_more` says whether it left any out. The buffer past `size` is left alone.

A caption that fits is given whole. Otherwise the cut moves back by up to three bytes, so as not to split a UTF-8 character, and if that doesn't help, the buffer is filled. What a visitor sees as one sign can be several characters, so the cut can still part a letter from its combining accent, or the two halves of a flag.

A preview fails as a read does, but never for too small a buffer, and any failure leaves the whole buffer alone. It checks the whole caption, so it refuses one that's damaged past the cut, and its time grows with the caption's size.

### Stepping through the exhibits
`next` and `previous` start from any number, even one that no exhibit has. Exhibits with empty captions count. The steps don't wrap round, so they give none past either end.

### If a pack may be damaged
**There's no checksum,** so damage can give wrong text or wrong numbers, and often does so with no error. A guide whose memory can decay should check its whole copy before opening it, for example against a hash that was made when it was packed.

A pack that you didn't make can have a `longest` of up to eight times its own size. Check that before you allocate, or read into a fixed buffer.

## What's proved
These are proved of the code that runs, for both kinds of pack unless a rule names one. The claims are on the public calls in captions.stet, and in proved.stet. src/format.stet says what a pack's bytes mean, src/cut.stet says where a preview ends, and src/walk.stet is the bit-by-bit walk.

### Packing, and an undamaged pack
- **Every caption reads back exactly.** What `pack` or `pack_numbered` returns always opens, with the right `count` and `longest`. Each caption then reads by its own number as it was given, in any order, into any buffer that it fits in. A smaller buffer is `buffer_too_small`, and is left as it was. Every other number is `no_such_caption`.
- **A preview is the start of its own caption,** in a buffer of any size, and leaves the rest of the buffer alone. A caption that fits is given whole, with no more. Otherwise there's more, and the preview is the longest start that fits and isn't followed by a byte from 0x80 to 0xBF. If there's no such start within three bytes of the buffer's end, it fills the buffer.
- **`pack_numbered` refuses only** a number that's out of range or given twice, or captions that are too large, and it always refuses those. It reports the lowest faulty number, and calls one with both faults out of range.
- **The same pairs give the same bytes** in any order.
- **Numbers add at most 16 bytes,** plus 4 for each exhibit, or 2 if all are below 65,536, or none if there are no gaps. That's compared with a plain pack of the same captions in number order.
- **The code is the best within the limit.** No other prefix code with words of 1 to 15 bits would make the coded text smaller. Of two bytes that are equally common, the lower never has the shorter code.

### Any pack, however damaged
These rules are about what a pack's bytes say now, which may not be what was packed. **Nothing proves that damage is noticed.** With no error, it can change a caption's text, renumber an exhibit, or move a caption's bounds so that it takes in another's text.

- **`open` accepts a pack exactly when it passes these checks.** It doesn't check the coded text, or most of the index.
  - The header's sizes are possible, and the pack is just the size that it should be.
  - The code lengths make a complete code, a lone one-bit code or no code at all.
  - The index starts and ends where the coded text does. Unless `longest` is 0, it gives some caption at least that many bits.
  - A numbered pack has one number for each caption, all rising and in range.
- **A read agrees with the bit-by-bit walk** of the canonical code. It gives the same text, or fails for the same reason. If it succeeds, it leaves the rest of the buffer alone.
- **A caption that runs past its bounds is refused.** Any text that a read gives comes from exactly the bits that the index gives that caption, and those are inside the coded text.
- **A preview agrees with a read** into a buffer of `longest` bytes. It gives the start of the same text, cut as above, or fails for the same reason.
- **A preview is never `buffer_too_small`,** and nor is a read into `longest` bytes. If damage makes a caption longer than `longest`, or lowers `longest` below an intact caption's size, both refuse that caption as `too_long`.
- **`read` and `preview` say `no_such_caption`** exactly when the number isn't one of the pack's.
- **A preview that fails leaves the whole buffer as it was,** and so does a read that's `no_such_caption` or `buffer_too_small`.
- **`next` and `previous` never skip one of the pack's numbers,** or offer one that's `no_such_caption`. Stepping up from -1 visits exactly `count` rising numbers, and stepping down visits the same ones.
- **Damage to other captions' coded bits can't change this one.** The pack still opens, and this caption reads and previews the same. That doesn't cover damage to the header, the index or the exhibit numbers.
- **Damage to `longest` alone can't ask for a vast buffer.** The pack is refused, or `longest` is at most 15 times the real size. Whatever else is damaged, neither `count` nor `longest` can be more than the pack's size in bits.

### Panics, hangs and memory
- **Nothing panics or hangs.** That holds for `open`, `read`, `preview`, `next` and `previous` on any bytes, for `pack_numbered` on any pairs, and for `pack` on any collection within its limit.
- **`open`, `read`, `preview`, `next` and `previous` never allocate.** The compiler checks this in the package's own native build. It isn't checked again in your program, or for JavaScript.

The proofs take it that memory and stack don't run out, that Stet's standard library does what it claims, and that a parallel loop gives an ordinary loop's result.

## What's checked at run time
- `pack` panics if the captions come to 2^52 bytes or more.

## What's only tested
- A bad pack gets the right `OpenError`. That it's refused at all is proved.
- A pack has the same bytes as a slow model's, however it's divided into parts. A small one is worked by hand, and four full-size ones are those that the first version wrote.
- A preview of UTF-8 is itself UTF-8, with every character that fits. The rule for the cut is proved in terms of bytes.
- The tables fit in 5 KiB, and the index takes about two bytes for a caption of ordinary size.
- Packing and reading back 100,000 captions takes under three seconds, as a plain list or under scattered numbers (test/full_size.stet). So does packing, stepping and previewing, and so does a round of reads or previews into buffers that each caption only just fits in, or of reads into ones that are a byte short. Those times are the only check that reading, previewing and stepping don't go through the exhibits one by one.
- A new program can add the package with no warning of a panic or a hang, and release the example above with no warning to silence. That's slow/importer.sh, which takes minutes and isn't run by `stet test`. Run it after you change a proof, since an importer's proofs can fail where the package's own pass.

The amounts of stack and the times given below aren't checked by anything.

## How it works
- **The code** is the smallest with no word over 15 bits, found by package-merge. Only its lengths are stored, in a header of 156 bytes. src/layout.stet describes the format.
- **The index** has a position for every 32 captions and a short offset for each, which is about two bytes a caption. It finds any caption in constant time. `open` reads it up to the first caption with enough bits for `longest`, which in prose is one of the first few. One very long caption widens every caption's offset.
- **The exhibit numbers** are a sorted table in front of the plain list's pack. They add 9 bytes, plus 4 for each exhibit, or 2 if all are below 65,536. Numbers with no gaps add 13 bytes in all. `open` checks the whole table, and a read or a step finds its number by binary search, or by subtraction if there are no gaps.
- **The packer** counts and encodes two bytes at a time, in parts of about a megabyte. A part's counts say where the next one starts, so each is written straight to its place. It uses about 145 KB of stack on each thread (src/packer.stet).
- **The decoder** looks up 10 bits at a time, which gives one or two bytes. Longer codes go through a second table. The tables take 3,616 bytes, whatever the code.
- **A read** decodes four stretches of the caption side by side, in about 3 KB of stack. Three of them guess where a code starts, and a guess is only used if the stretch before it ends exactly there (src/lanes.stet). With a buffer of fewer than `longest` bytes, it first goes through the caption one code at a time to see whether it fits, which is slower.
- **A preview** checks the whole caption, one code at a time, and only then decodes what fits into the buffer. src/cut.stet chooses the cut.

## Speed
bench/main.stet packs 100,000 invented captions from 30.1 MB into 17.1 MB, and reads them all back in a shuffled order. On a shared Xeon server, packing takes about 11 ms on four cores or 30 ms on one, and reading takes about 70 ms on one. The file says how to run it, and has some unusual loads too.

test/full_size.stet times a collection of that size too. Previewing every caption into 32 bytes takes about 180 ms. Reading each into a buffer of just its own size takes about as long, and previewing each in full takes about 300 ms.
