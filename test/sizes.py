#!/usr/bin/env python3
"""Checks what some kinds of mix add to an archive of the ten-second delivery's stems."""

import filecmp
import math
import os
import re
import subprocess
import tempfile
import wave
from array import array

from delivery import FULL_SCALE, RATE, fader, make_delivery, write, write_floats

PROGRAM = os.environ["PROGRAM"]
FRAMES = 10 * RATE
failures = []


def read(path):
    with wave.open(path) as file:
        data = file.readframes(FRAMES)
    samples = [int.from_bytes(data[i:i + 3], "little", signed=True) for i in range(0, len(data), 3)]
    return [samples[0::2], samples[1::2]]


def late(samples, frames):
    return ([0] * frames + samples)[:FRAMES]


def check(stems, mix, most_percent):
    """Packs one mix with its stems, and returns the lines that `show` has for its links."""
    with tempfile.TemporaryDirectory(dir=".") as folder:
        options = [word for stem in stems for word in ("-s", stem)]
        subprocess.check_call([PROGRAM, "pack", "-o", f"{folder}/film", *options, mix])
        subprocess.check_call([PROGRAM, "unpack", f"{folder}/film", folder])
        for name in stems + [mix]:
            assert filecmp.cmp(name, f"{folder}/{name}", shallow=False), name
        shown = subprocess.check_output([PROGRAM, "show", f"{folder}/film"], text=True)

    summary, *links = shown.splitlines()[len(stems):]
    print(summary, *links, sep="\n")
    if float(re.search(r"\((.*)%\)", summary)[1]) >= most_percent:
        failures.append(f"{summary} should add under {most_percent}%")
    return links


def ducked(dialogue, music, effects, keep=float):
    """`keep` is applied to each product and sum."""
    gains = fader([(0, -3), (0.2, -3), (0.3, -14), (1, -14)], FRAMES)
    return [
        [
            keep(keep(keep(0.7079 * voice) + keep(0.5012 * crash)) + keep(gain * note))
            for voice, crash, note, gain in zip(dialogue[i], effects[i], late(music[i], 960), gains)
        ]
        for i in (0, 1)
    ]


def check_floats():
    names = ["float-" + name for name in STEMS]
    floats = [
        write_floats(name, [[0.9371 * sample for sample in side] for side in stem])
        for name, stem in zip(names, stems)
    ]
    mix = ducked(*floats)
    write_floats("float-of-floats.wav", mix)
    check(names, "float-of-floats.wav", 2)
    write_floats("float-of-24-bit.wav", ducked(*stems))
    check(STEMS, "float-of-24-bit.wav", 2)
    write("24-bit-of-floats.wav", mix, 24)
    check(names, "24-bit-of-floats.wav", 0.5)
    write_floats("copy.wav", floats[1])
    check(names, "copy.wav", 0.5)

    # The first version's share is the limit for this one.
    write_floats("single.wav", ducked(*floats, keep=lambda value: array("f", [value])[0]))
    check(names, "single.wav", 31.78)


def check_equalized():
    def without_bass(samples):
        low = 0.0
        for sample in samples:
            low += 0.05 * (sample - low)
            yield sample - 0.6 * low

    write("equalized.wav", [without_bass(side) for side in read("cinema.wav")], 24)
    links = check(STEMS, "equalized.wav", 36)
    if [link.rsplit(", in ", 1)[0] for link in links] != [
        "  dialogue.wav, in step",
        "  music.wav, 960 frames (0.0200 s) late",
        "  effects.wav, 2,400 frames (0.0500 s) early",
    ]:
        failures.append("equalized.wav should have just the three true delays")


def check_tone():
    sine = [0.1 * FULL_SCALE * math.sin(2 * math.pi * 440 * i / RATE) for i in range(FRAMES)]
    [tone] = write("tone.wav", [sine], 24)
    for delay in (0, 700):
        heard = late(tone, delay)
        mix = [[0.7 * voice + 0.5 * note for voice, note in zip(side, heard)] for side in stems[0]]
        write(f"tone-at-{delay}.wav", mix, 24)
        check(["dialogue.wav", "tone.wav"], f"tone-at-{delay}.wav", 1)


make_delivery(".")
STEMS = ["dialogue.wav", "music.wav", "effects.wav"]
stems = [read(name) for name in STEMS]
check_floats()
check_equalized()
check_tone()
assert not failures, "\n".join(failures)
