# Reviews

## 2027-01-07, at 07f45c7
No bug found.

### What I tried
- **Known answers.** 4,120 generated collections, plain and numbered, against a separate model in Python that parses the pack, walks the code bit by bit and works out the best size. They had 1 to 256 symbols, ties, counts skewed past the length limit, empty captions, broken UTF-8, captions made of the pack's own magic words, and counts around 32, 256 and 512. The numbers included those around 65,536 and 999,999,999. Reads and previews had buffers of 0 up to more than the caption's size, and the rest of each buffer was compared too.
- **Damage.** 23,652 of those packs cut short, partly erased, with bits flipped or with their code lengths shuffled. Every refusal by `open`, and every read, preview and step, agreed with the model.
- **Faulty numbers.** 3,000 lists with repeats or numbers out of range, up to the least and greatest Int. Each reported its lowest fault.
- **Builds.** Those runs were spread over the plain build, one without AVX-512, one held to a single core, the development build and JavaScript.
- **Packs within packs.** A pack given twice as a caption reads back and opens. Two packs end to end, a pack with two tables of numbers, and a pack with a byte of padding after it are refused.
- **Size and time.** 100,000 captions of 300 bytes, in twelve kinds of text, each took at most 0.5 s to pack, read and preview. Five million empty exhibits took 6 s, and so did 600 MB, which is over 2^32 coded bits. Every answer was right.
- **Stack.** By the compiler's figures, opening and reading take 6.8 KB with the reader included, and packing takes 144 KB. That fits what README.md says.

### Known gaps, for the owner to decide
README.md or NOTES.md names each of these, so none counts as a bug. The first two use the 210-byte pack of 101 "Bell", 102 "", 205 "Sextant", 300 "Café 1900" and 90210 "Figurehead". Bytes count from 0.

1. **Damage can show a visitor the wrong text with no error,** since there's no checksum. NOTES.md has this as settled. Of the pack's 1,680 single flipped bits, 1,446 are refused by `open`, 56 only make reads fail, 5 change no answer, and 173 silently give wrong text or numbers.
   - With byte 185 XOR 0x01, in the coded text, 101 reads "Ball".
   - With byte 205 XOR 0x08, in the index, 101 reads "BellSe", which has the start of another exhibit's caption.
   - With byte 12 XOR 0x01, in the numbers, exhibit 101 becomes 100.
2. **A call that fails can spoil the line that's on show.** With byte 48 XOR 0x08, the header's longest size is 2. The pack opens, and a preview of 101 fails with `too_long` but turns a buffer of "...." into "Be..". On the undamaged pack, a read of 90210 into 4 bytes fails and leaves "Figu". A guide that decodes straight into its display has to redraw after a failure.
3. **A preview takes longer than reading the whole caption,** since it checks all of it. This is the open question in NOTES.md. Into 32 bytes, a caption of 6 KB took about 40 microseconds, and one of 30 MB took 174 ms where a read took 57 ms. That only matters for very long captions, or on a slow guide.

## 2027-01-07, at 3dd558a
No bug found. The code is the same as in the review above, so I looked where that one didn't.

### What I tried
- **Where the packer's parts meet.** 240 collections of 64 KiB to 10 MiB, at and beside the sizes where the packer changes its method. Each had one huge caption among runs that were empty, a few bits in all or ordinary, so that several parts could end in one byte. Given its code lengths, every pack had just the bytes that a separate writer in Python made, and every read, preview and step was right.
- **Packs that this packer wouldn't write.** 1,500 valid ones from that writer, with arbitrary complete codes, index offsets of up to 56 bits, and captions made of just the longest codes, all ones or all zeros. Each caption read into a buffer of exactly its size, and was "buffer too small" with one byte less.
- **Other builds.** Both sets ran in a release, a `--min` build and WASI, as well as the plain build and one without AVX-512. I couldn't try ARM, since this toolchain has no runtime for it.
- **Packs already made.** Three earlier versions (1da10d7, d63194b and ffb5815) wrote today's bytes for all 240 collections. So did f232299, the last before previews, under exhibit numbers.
- **Several callers at once.** Sixteen packs of 3.6 MB made together, in tasks and inside a parallel loop, had the same bytes as when made alone. Sixteen callers that shared one reader got the right text. A pack made at build time, as a `const`, had the right bytes too.
- **The slowest input.** 30 MB chosen to defeat the decoder's guesses, or made of 15-bit codes alone, took at most 0.9 s to read, as 100,000 captions or as one. Exhibit numbers in six orders and spreads each packed in about 30 ms. Under WASI, packing, reading and previewing 30 MB took 1 s.
- **The size limit.** With 2^52 bytes of captions, as slices of one buffer, `pack_numbered` fails with `too_large`, or with `given_twice` if a number also repeats. `pack` panics, as README.md says.
- **As a user gets it.** slow/importer.sh passes, in under six minutes. The demo prints what its test says. A development build's heap log showed under 64 KB allocated, both with and without 5,000 rounds of opening, reading, previewing and stepping.

### For the owner to decide
Neither is a bug, and the three gaps above still stand.

1. **A preview can drop an accent, or show half a flag.** With a buffer of 5 bytes, "Café 1900" gives "Cafe" if the é is stored as "e" and a combining accent (65 CC 81). A caption that starts with the French flag gives just the first of its two code points. Both say that there's more, and both are what the ticket asks for, since its rule only keeps each UTF-8 character whole.
2. **One very long caption widens every caption's index entry.** 100,000 captions of 20 bytes have an index of 159 KB. Adding one of 6 KB makes it 197 KB, and one of 1 MB makes it 297 KB. So that 6 KB caption grows the pack by 41 KB, or 3%.
