#!/usr/bin/env python3
"""Checks what recut mixes add to an archive of a delivery's stems, and the lists of their cuts.

Usage: recut.py [SECONDS], where SECONDS is the delivery's length. At 60 it has forty-piece trailers,
and some harder mixes too.
"""

import filecmp
import os
import random
import re
import subprocess
import sys
import tempfile
import wave

from delivery import RATE, make_delivery, write, write_floats

PROGRAM = os.environ["PROGRAM"]
SECONDS = int(sys.argv[1]) if len(sys.argv) > 1 else 15
COUNT = 40 * SECONDS // 60
STEMS = ["dialogue.wav", "music.wav", "effects.wav"]
DELAYS_IN_CINEMA = {"dialogue.wav": 0, "music.wav": 960, "effects.wav": -2400}
failures = []


def read(path, start, frames):
    with wave.open(path) as file:
        file.setpos(start)
        data = file.readframes(frames)
    samples = [int.from_bytes(data[i:i + 3], "little", signed=True) for i in range(0, len(data), 3)]
    return [samples[0::2], samples[1::2]]


def cut(source, edits, gain=1, fade=0):
    """Each edit is a first frame in the source, and a length. Returns the sound, and its pieces as
    (start, end, source, delay)."""
    channels, pieces = [[], []], []
    for first, length in edits:
        overlap = min(fade, len(channels[0]))
        start = len(channels[0]) - overlap
        for side, samples in zip(channels, read(source, first, length)):
            for i in range(overlap):
                side[start + i] += (gain * samples[i] - side[start + i]) * i / fade
            side += [gain * sample for sample in samples[overlap:]]
        pieces.append((start, start + length, source, start - first))
    return channels, pieces


def cut_cinema(edits, fade=0):
    """The archive won't have cinema.wav, so the pieces are those of its stems."""
    channels, pieces = cut("cinema.wav", edits, fade=fade)
    return channels, [
        (max(start, delay + later), end, stem, delay + later)
        for start, end, _, delay in pieces
        for stem, later in DELAYS_IN_CINEMA.items()
    ]


def summed(*parts):
    channels = [list(map(sum, zip(*(sound[side] for sound, _ in parts)))) for side in (0, 1)]
    frames = len(channels[0])
    pieces = [piece for _, pieces in parts for piece in pieces if piece[0] < frames]
    return channels, [(start, min(end, frames), *rest) for start, end, *rest in pieces]


def check(name, mix, most_percent, earlier=(), slack=(0, 0), is_float=False):
    """Music and tv.wav are never silent, so the sound settles their cuts, to within `slack` at
    each end."""
    channels, pieces = mix
    write_floats(name, channels) if is_float else write(name, channels, 24)
    with tempfile.TemporaryDirectory(dir=".") as folder:
        def run(command, *arguments):
            return subprocess.check_output([PROGRAM, command, *arguments], text=True)

        archive = f"{folder}/film"
        run("pack", "-o", archive, *[word for stem in STEMS for word in ("-s", stem)], *earlier, name)
        run("unpack", archive, folder)
        assert filecmp.cmp(name, f"{folder}/{name}", shallow=False), name
        shown = run("show", archive)
        lines = re.findall(r"(\d+) to (\d+): (\S+) from (\d+)\n", run("cuts", archive, name))

    shown = shown[shown.index(name):]
    print(shown, end="")
    if float(re.search(r"\((.*?)%\)", shown)[1]) >= most_percent:
        failures.append(f"{name} should add under {most_percent}%")

    listed = [(int(start), int(end), source, int(start) - int(first)) for start, end, source, first in lines]
    for start, end, *origin in listed:
        is_real = any(start < last and first < end and origin == rest for first, last, *rest in pieces)

        # In a float, a chance likeness may stand in for a moment of a piece that's too quiet to find.
        if not is_real and not (is_float and end - start < 2400):
            failures.append(f"{name} has no piece like {start} to {end}: {origin}")
    for start, end, *origin in pieces:
        is_settled = origin[0] in ("music.wav", "tv.wav") and end - start >= 23_000
        if is_settled and not any(
            abs(first - start) <= slack[0] and abs(last - end) <= slack[1] and origin == rest
            for first, last, *rest in listed
        ):
            failures.append(f"{name} should list {start} to {end}: {origin}")
    return shown


def drawn_edits(seed, lengths):
    rng = random.Random(seed)
    return [(rng.randrange(SECONDS * RATE - 50_000), rng.choice(lengths)) for _ in range(COUNT)]


make_delivery(".", SECONDS)
trailer = [(70_001 * (17 * i % COUNT), 24_000) for i in range(COUNT)]

reels = [(700_010 * SECONDS // 60 * i, 10_000 * SECONDS) for i in range(4)]
check("reels.wav", cut_cinema(reels), 0.5)
check("shorter.wav", cut_cinema([(70_001 * i, 60_000) for i in range(COUNT)]), 1)
shown = check("trailer.wav", cut_cinema(trailer), 1)
assert f"\n  music.wav, at {COUNT} delays, in 100.00% of it\n" in shown

# A fade's quiet end may be lost under the other piece, and its frames only count once.
shown = check("faded.wav", cut_cinema(trailer, fade=480), 2, slack=(480, 480))
assert 99.9 < float(re.search(rf"music.wav, at {COUNT} delays, in (.*)% of it", shown)[1]) <= 100
check("of-tv.wav", cut("tv.wav", trailer), 1, earlier=["tv.wav"])
music = cut("music.wav", [(0, 24_000 * COUNT)], 0.5)
check("over-music.wav", summed(cut("dialogue.wav", trailer, 0.7), music), 1)

if SECONDS >= 60:
    apart = summed(*(
        cut(stem, drawn_edits(seed, range(24_000, 40_000)), gain)
        for seed, (stem, gain) in enumerate(zip(STEMS, (0.8913, 0.5012, 0.3162)))
    ))
    check("apart.wav", apart, 1)

    # A float keeps pieces that are too quiet to be found, and has to store them as they are.
    check("apart-in-floats.wav", apart, 2, is_float=True)

    # The short pieces may be stored as they are, and they're under 1% of the mix. In one piece the
    # dialogue only starts 18 frames before the end, so it's missed, and so are those frames.
    pairs = zip(drawn_edits(3, [24_000]), drawn_edits(4, [20, 100, 400]))
    check("flashes.wav", cut_cinema([edit for pair in pairs for edit in pair]), 1, slack=(0, 20))

assert not failures, "\n".join(failures)
