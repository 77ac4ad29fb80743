# Reviews

## 2027-01-09, of 81e04dc
**Tried:** about 4,000 random deliveries (every encoding, lengths at the edges of blocks and windows,
NaNs, tones, loops, cuts), each packed and unpacked, with a drop of each mix; 1,900 random plain mixes,
for size; recuts with crossfades, line-up tones, loops, limiters and 5.1, up to ten minutes long; 400
damaged or shortened archives, through `show` and `drop`; odd names, links, pipes, a failed write, four
drops to one name, and 1,100 tracks. I saw no panic, no wrong sample, and no fault in `drop`.

### Bugs, worst first
The scripts need test/ on PYTHONPATH. Times are on four cores.

**1. One short mix among many short stems takes minutes to pack.** These are 100 half-second effects,
and a one-second logo that uses none of them, 15 MB in all.

    import random
    from delivery import ringing, write
    rng = random.Random(3)
    def sound(n): return [ringing(rng, n, rng.uniform(300, 3000), 50_000) for _ in "LR"]
    for i in range(100): write(f"fx{i:03}.wav", sound(24_000), 24)
    write("logo.wav", sound(48_000), 24)

Pack each effect with `-s`, and logo.wav as the mix. That should take seconds at most: with
`-s logo.wav` it takes under one, and README.md says that packing stays quick with many stems. It took
**95 s**, and saved nothing. With a minute of music as one more stem, 25 effects took 2 s, 50 took 12 s
and 100 took 89 s. I stopped 150 after 280 s, and 1,099 clips of 2,000 frames after ten minutes.

**2. Three ten-second mixes of a 1 kHz tone hadn't packed after eight minutes.**

    import math
    from delivery import write
    def save(name, side, bits): return write(name, [side, side], bits)[0]
    T = range(480_000)
    tone = save("tone.wav", [2**22 * math.sin(2 * math.pi * 1000 * t / 48000) for t in T], 24)
    def cut(step): return [tone[t // 5_000 * step + t % 5_000] for t in T]
    a = save("a.wav", [0.7 * x / 256 for x in cut(1001)], 16)
    b = save("b.wav", [0.3 * x / 256 + 0.5 * y for x, y in zip(cut(2003), [0] * 5 + a)], 16)
    save("c.wav", [0.9 * 256 * x + 0.2 * y for x, y in zip(b, tone)], 24)

Run `pack -o z -s tone.wav a.wav b.wav c.wav`. README.md allows a tone's pieces to be missed, but
10 MB should pack in seconds. I stopped it after **500 s**, so I don't know that it ends. With pieces
of 24,000 frames, and 0.001 for 0.3, it took 31 s, and 0.2 s without c.wav.

**3. An uncut film of looping stems takes minutes to pack, at one length.** Repeat each of the six
files of README.md's ten-second delivery 150 times, as `test/film.py 25` does, and pack them as
README.md does. That should take about 10 s, since 15 minutes of it take 7 s, and NOTES.md allows a
delivery without cuts only a quarter longer than before cuts were found. It took **394 s**.

**4. A half-second piece is missed if the mix has a little other sound elsewhere.** Make the delivery
60 seconds long. This puts one piece into cinema.wav, and three separate seconds of sound that wasn't
handed in, the nearest of them 17 s away.

    import random, wave
    from delivery import ringing, write
    with wave.open("cinema.wav") as f: raw = f.readframes(f.getnframes())
    s = [int.from_bytes(raw[i:i + 3], "little", signed=True) for i in range(0, len(raw), 3)]
    sides, rng = [s[0::2], s[1::2]], random.Random(5)
    for side in sides:
        side[2_000_000:2_024_000] = side[100_000:124_000]
        for start in (200_000, 670_000, 1_140_000):
            for i, x in enumerate(ringing(rng, 48_000, 1500, 160_000)): side[start + i] += x
    write("m.wav", sides, 24)

Pack m.wav with the three stems. `cuts` should list `2000000 to 2024000: music.wav from 99040`, as it
does without the three sounds. NOTES.md has pieces of 24,000 frames found unless a mix is "noisy
throughout", and 95% of this one has no noise. It lists the music as uncut, in just
`960 to 2880000: music.wav from 0`.

**5. An 8-bit trailer's pieces aren't found.** Round that 60-second cinema.wav to 8 bits, and join
forty 24,000-frame pieces of it, from frame 70,001 × (17i mod 40). Pack it with the three stems. All
forty should be listed: 8-bit PCM is supported, the uncut 8-bit mix adds 1.01%, and the same trailer in
16 bits adds 0.31%. It adds **16.90%**, and `cuts` prints one line, which has no music.

### Known gaps, for the owner to decide
- **A later mix can stop a drop, though nobody made it from the earlier one.** The packer chooses what
  a mix draws on. Of two copies of one mix, the first can't be dropped.
- **`drop` succeeds on an archive that `unpack` refuses,** if its checksums were forged. Someone who
  then deletes the old archive has no warning.
- **A forged archive of 6 KB took 870 MB to unpack.** It has one mix, with eight links to each of 100
  empty stems of 256 channels. README.md says that this grows with the number of tracks.
- **A steady chord as the music spoils a recut.** Ten minutes in 300 pieces added 14.70% and took 94 s,
  where the short film's add 0.19% and take 16 s.
- **A file with a draft's name is deleted without a word, even if it's an input.**
  `pack -o n -s .n.af63e34c8601f871.saving~ cinema.wav` removes that stem, and exits 0. And an archive
  whose tracks are that name and then `n` packs, but unpacks nothing: "it already exists". Nobody is
  likely to choose such a name.
- **Each track needs an open file.** With a hard limit of 1,024, an archive of 1,100 tracks can be
  neither packed nor unpacked, though NOTES.md says that their number has no limit.
