# Reviews

## 2027-01-09, of 81e04dc
**Tried:** about 4,000 random deliveries (every encoding, lengths at the edges of blocks and windows,
NaNs, tones, loops, cuts), each packed and unpacked, with a drop of each mix; 1,900 random plain mixes,
for size; recuts with crossfades, line-up tones, loops, limiters and 5.1, up to ten minutes long; 400
damaged or shortened archives, through `show` and `drop`; odd names, links, pipes, a failed write, four
drops to one name, and 1,100 tracks. I saw no panic, no wrong sample, and no fault in `drop`.

### Bugs, worst first
The scripts need test/ on PYTHONPATH. Times are on four cores.

**1. One short mix among many short stems takes minutes to pack.** These are 100 half-second effects,
and a one-second logo that uses none of them, 15 MB in all.

    import random
    from delivery import ringing, write
    rng = random.Random(3)
    def sound(n): return [ringing(rng, n, rng.uniform(300, 3000), 50_000) for _ in "LR"]
    for i in range(100): write(f"fx{i:03}.wav", sound(24_000), 24)
    write("logo.wav", sound(48_000), 24)

Pack each effect with `-s`, and logo.wav as the mix. That should take seconds at most: with
`-s logo.wav` it takes under one, and README.md says that packing stays quick with many stems. It took
**95 s**, and saved nothing. With a minute of music as one more stem, 25 effects took 2 s, 50 took 12 s
and 100 took 89 s. I stopped 150 after 280 s, and 1,099 clips of 2,000 frames after ten minutes.

**2. Three ten-second mixes of a 1 kHz tone hadn't packed after eight minutes.**

    import math
    from delivery import write
    def save(name, side, bits): return write(name, [side, side], bits)[0]
    T = range(480_000)
    tone = save("tone.wav", [2**22 * math.sin(2 * math.pi * 1000 * t / 48000) for t in T], 24)
    def cut(step): return [tone[t // 5_000 * step + t % 5_000] for t in T]
    a = save("a.wav", [0.7 * x / 256 for x in cut(1001)], 16)
    b = save("b.wav", [0.3 * x / 256 + 0.5 * y for x, y in zip(cut(2003), [0] * 5 + a)], 16)
    save("c.wav", [0.9 * 256 * x + 0.2 * y for x, y in zip(b, tone)], 24)

Run `pack -o z -s tone.wav a.wav b.wav c.wav`. README.md allows a tone's pieces to be missed, but
10 MB should pack in seconds. I stopped it after **500 s**, so I don't know that it ends. With pieces
of 24,000 frames, and 0.001 for 0.3, it took 31 s, and 0.2 s without c.wav.

**3. An uncut film of looping stems takes minutes to pack, at one length.** Repeat each of the six
files of README.md's ten-second delivery 150 times, as `test/film.py 25` does, and pack them as
README.md does. That should take about 10 s, since 15 minutes of it take 7 s, and NOTES.md allows a
delivery without cuts only a quarter longer than before cuts were found. It took **394 s**.

**4. A half-second piece is missed if the mix has a little other sound elsewhere.** Make the delivery
60 seconds long. This puts one piece into cinema.wav, and three separate seconds of sound that wasn't
handed in, the nearest of them 17 s away.

    import random, wave
    from delivery import ringing, write
    with wave.open("cinema.wav") as f: raw = f.readframes(f.getnframes())
    s = [int.from_bytes(raw[i:i + 3], "little", signed=True) for i in range(0, len(raw), 3)]
    sides, rng = [s[0::2], s[1::2]], random.Random(5)
    for side in sides:
        side[2_000_000:2_024_000] = side[100_000:124_000]
        for start in (200_000, 670_000, 1_140_000):
            for i, x in enumerate(ringing(rng, 48_000, 1500, 160_000)): side[start + i] += x
    write("m.wav", sides, 24)

Pack m.wav with the three stems. `cuts` should list `2000000 to 2024000: music.wav from 99040`, as it
does without the three sounds. NOTES.md has pieces of 24,000 frames found unless a mix is "noisy
throughout", and 95% of this one has no noise. It lists the music as uncut, in just
`960 to 2880000: music.wav from 0`.

**5. An 8-bit trailer's pieces aren't found.** Round that 60-second cinema.wav to 8 bits, and join
forty 24,000-frame pieces of it, from frame 70,001 × (17i mod 40). Pack it with the three stems. All
forty should be listed: 8-bit PCM is supported, the uncut 8-bit mix adds 1.01%, and the same trailer in
16 bits adds 0.31%. It adds **16.90%**, and `cuts` prints one line, which has no music.

### Known gaps, for the owner to decide
- **A later mix can stop a drop, though nobody made it from the earlier one.** The packer chooses what
  a mix draws on. Of two copies of one mix, the first can't be dropped.
- **`drop` succeeds on an archive that `unpack` refuses,** if its checksums were forged. Someone who
  then deletes the old archive has no warning.
- **A forged archive of 6 KB took 870 MB to unpack.** It has one mix, with eight links to each of 100
  empty stems of 256 channels. README.md says that this grows with the number of tracks.
- **A steady chord as the music spoils a recut.** Ten minutes in 300 pieces added 14.70% and took 94 s,
  where the short film's add 0.19% and take 16 s.
- **A file with a draft's name is deleted without a word, even if it's an input.**
  `pack -o n -s .n.af63e34c8601f871.saving~ cinema.wav` removes that stem, and exits 0. And an archive
  whose tracks are that name and then `n` packs, but unpacks nothing: "it already exists". Nobody is
  likely to choose such a name.
- **Each track needs an open file.** With a hard limit of 1,024, an archive of 1,100 tracks can be
  neither packed nor unpacked, though NOTES.md says that their number has no limit.

## 2027-01-09, a second review, of ca2cac3
The code is the same as above, and those bugs aren't repeated here.

**Tried:** stems that were changed, cut short or replaced during a pack; signals, and several packs or
unpacks to one place; names that are very long or aren't UTF-8, and dangling links; two 4.5 GB tracks;
12,000 random deliveries with odd headers, extreme samples and up to 256 channels; synthesized music,
samplers, hum and clicks, each plain, dithered, equalized, with reverb and recut; downmixes, echoes,
reused effects, 64 stems at once, 40 mixes, and a ten-minute recut in 7.1. I saw no panic and no wrong
sample. Twelve of the random deliveries, all with tracks of 255 or 256 channels, were stopped at 15 s.

### Bugs, worst first
The scripts need test/ on PYTHONPATH. Times are on four cores. Bugs 1 to 3 use these files: a voice, a
synthesized score, a mix that has another tune on the same instrument, and a trailer.

    import math, random
    from delivery import ringing, write
    rng, N = random.Random(1), 120 * 48_000
    def note(f): return [sum(6e5 / k * math.sin(f * k * t) * math.exp(-k * t / 5000)
                             for k in range(1, 7)) for t in range(24_000)]
    notes = [note(0.0144 * 2 ** (i / 12)) for i in range(30)]
    def tune():
        keys = rng.choices(notes, k=N // 12_000 + 1)
        return [x + y for a, b in zip(keys, keys[1:]) for x, y in zip(a[12_000:], b)]
    def mixed(a, b): return [[0.7079 * x + 0.5012 * y for x, y in zip(*s)] for s in zip(a, b)]
    voice = write("voice.wav", [ringing(rng, N, 900, 30_000) for _ in "LR"], 24)
    score = write("score.wav", [tune(), tune()], 24)
    write("other.wav", mixed(voice, [tune(), tune()]), 24)
    write("trailer.wav", [[x for i in range(20) for x in s[7 * i % 20 * 66_001:][:48_000]]
                          for s in mixed(voice, score)], 24)

**1. A stem that's edited during a pack can lose a mix, and `pack` exits 0.** The edit has to keep the
file's size and modification time, as a program that puts the time back does.

    touch -r voice.wav was
    stempack pack -o z -s voice.wav -s score.wav other.wav &
    sleep 3; printf x | dd of=voice.wav bs=1 seek=600044 conv=notrunc; touch -r was voice.wav; wait

NOTES.md says that a file that changes stops the pack, and that every track comes back. But `pack`
succeeds, and `unpack` then says **`the archive is damaged in other.wav`**, and never restores that mix,
though its own file wasn't touched. The same happens with no `touch`, if an editor has the stem mapped
and writes again to a page that it had just written. `show` finds nothing wrong with such an archive,
so someone who deletes the originals has no warning.

**2. Handing in one more stem makes a mix 2.6 times as large, and a hundred times as slow to pack.**
With `-s voice.wav` alone, other.wav adds 18.42% and packs in 0.2 s. With `-s score.wav` too, it should
add no more: the spec only uses a stem where that makes the mix smaller, and README.md says that a
track that wasn't handed in costs about what it would by itself. It adds **47.36%**, which is 10 MB
more, and takes 21 s. Ten minutes of it take **124 s** in place of 0.7 s, though nothing was cut. The
proved rule allows this, since it only compares a stretch with that same stretch. It's much the same
if each note has its own level and tuning.

**3. None of a synthesized score's pieces are found in a plain trailer.** Pack trailer.wav with both
stems. Its twenty pieces have 48,000 frames each, and no noise, so `cuts` should list each for both
stems, and it should add under 1%. The uncut mix adds 0.01%. The trailer adds **45.89%**, and `cuts` has
335 lines for score.wav, none of them at a true delay. The first is
`6775 to 19971: score.wav from 4146761`, where `0 to 48000: score.wav from 0` is right. README.md only
excuses a rumble or a steady tone. Of ten such trailers, three added over 28%, and the rest 0.02%.

**4. A plain mix of 400 spot effects takes over a minute and 2.8 GB to pack.** Unlike the first
review's bug 1, this mix is fully explained by its stems. It's two minutes long, and 123 MB with them.

    import random
    from delivery import ringing, write
    rng, N = random.Random(1), 120 * 48_000
    def sound(name, n):
        return write(name, [ringing(rng, n, rng.uniform(300, 3000), 30_000) for _ in "LR"], 24)
    mix = [[0.7079 * x for x in side] for side in sound("s-bed.wav", N)]
    for i in range(400):
        at = rng.randrange(N - 24_000)
        for side, fx in zip(mix, sound(f"s{i}.wav", 24_000)):
            for t, x in enumerate(fx): side[at + t] += 0.5012 * x
    write("mix.wav", mix, 24)

Pack mix.wav with each s\*.wav as a stem. That should take seconds, as 200 effects take about one. It
took **73 s**. With other seeds, one took 7 s, and I stopped two at 100 s, one of them with 300 effects.

**5. A plain recut of 24 stems adds two thirds of its size.**

    import random
    from delivery import ringing, write
    rng = random.Random(1)
    stems = [write(f"s{i:02}.wav", [ringing(rng, 480_000, rng.uniform(300, 3000), 16_000)
                                    for _ in "LR"], 24) for i in range(24)]
    mix = [[0.5012 * sum(xs) for xs in zip(*sides)] for sides in zip(*stems)]
    write("cut.wav", [[x for i in range(10) for x in s[7 * i % 10 * 46_001:][:48_000]] for s in mix], 24)

Pack cut.wav with all the stems. `cuts` should list 240 one-second pieces. The uncut mix adds 0.06%,
and with 16 stems the recut adds 0.05%. With 24 it adds **65.73%**, and `cuts` lists 24 pieces.

**6. A plain mix of eight layers of one stem adds two thirds of its size.**

    import random
    from delivery import ringing, write
    rng = random.Random(1)
    crowd = write("crowd.wav", [ringing(rng, 1_440_000, f, 30_000) for f in (700, 900)], 24)
    write("m.wav", [[0.5012 * sum(side[t + 130_001 * i] for i in range(8))
                     for t in range(480_000)] for side in crowd], 24)

Eight delays are within README.md's limit, so this should add about 0.03%, as seven layers do. It adds
**65.45%**, and `show` has one delay. Some mixes of six layers do the same, and so do some of a stem of
four or more microphones that each have their own delay. NOTES.md asks a second delay to save 2%, but
its rule 4 has every plain mix add very little, and these seven together save nearly all of it.

### Known gaps, for the owner to decide
- **One bad bit loses every later track, even those that are whole and don't draw on it.** With a bit
  flipped in dialogue.wav, README.md's archive unpacks nothing, not even the other two stems. With one
  in tv.wav, dithered.wav is lost too, and `drop` won't take tv.wav out. No command can reach them.
- **Ctrl-C leaves hidden drafts, as a kill does.** Two seconds into a large unpack, it left 5.2 GB in
  a folder that `ls` shows as empty.
