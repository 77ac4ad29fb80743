#!/usr/bin/env python3
"""Runs test/recut.py on a 60-second delivery, and then tries long cuts of the short film.

Usage: long_cuts.py FOLDER, where FOLDER is the one that short_film.stet wrote. It needs 3 GB more
disk, and PROGRAM has to be the built program's absolute path.
"""

import filecmp
import os
import random
import re
import subprocess
import sys
import tempfile
import time
import wave

PROGRAM = os.environ["PROGRAM"]
FILM = os.path.abspath(sys.argv[1])
RECUT = os.path.join(os.path.dirname(os.path.abspath(__file__)), "../test/recut.py")


def run(*arguments):
    """Returns the seconds that a command took, and its most memory in MB."""
    started = time.monotonic()
    _, status, usage = os.wait4(os.posix_spawn(PROGRAM, [PROGRAM, *arguments], os.environ), 0)
    assert status == 0, arguments
    return time.monotonic() - started, usage.ru_maxrss / 1024


def check(count, minutes):
    """Returns the seconds that packing took."""
    rng, name, frames = random.Random(1), f"{count}-pieces.wav", minutes * 60 * 48_000 // count
    with wave.open(f"{FILM}/stereo.wav") as source, wave.open(name, "wb") as out:
        out.setparams(source.getparams())
        for _ in range(count):
            source.setpos(rng.randrange(source.getnframes() - frames))
            out.writeframes(source.readframes(frames))

    stems = [word for stem in ("dialogue", "music", "effects") for word in ("-s", f"{FILM}/{stem}.wav")]
    pack_time, _ = run("pack", "-o", f"{count}.stems", *stems, name)
    unpack_time, memory = run("unpack", f"{count}.stems", f"{count}-out")
    print(f"{name}: packed in {pack_time:.0f} s, unpacked in {unpack_time:.1f} s and {memory:.0f} MB")

    assert filecmp.cmp(name, f"{count}-out/{name}", shallow=False)
    assert unpack_time < 60 * minutes and memory < 100
    listed = subprocess.check_output([PROGRAM, "cuts", f"{count}.stems", name], text=True)
    spans = re.findall(r"(\d+) to (\d+): music.wav", listed)
    assert len(spans) == count

    # Where a fader turns just beside a cut, the frames between are too few to fit well.
    errors = [int(start) - i * frames for i, (start, _) in enumerate(spans)]
    errors += [(i + 1) * frames - int(end) for i, (_, end) in enumerate(spans)]
    print("Cuts that are out, in frames:", [each for each in errors if each])
    assert all(abs(each) <= 128 for each in errors) and errors.count(0) >= 0.998 * len(errors)
    return pack_time


with tempfile.TemporaryDirectory() as folder:
    os.chdir(folder)
    subprocess.check_call([RECUT, "60"])
    assert check(300, minutes=10) < 120
    check(3000, minutes=30)
