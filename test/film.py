#!/usr/bin/env python3
"""Packs and unpacks made-up deliveries with the built program, and checks sizes and speed.

Usage: film.py [MINUTES], where MINUTES is the length of the longest delivery.
"""

import filecmp
import os
import random
import re
import shutil
import subprocess
import sys
import time
import wave

from delivery import make_delivery, ringing, write

PROGRAM = os.environ["PROGRAM"]
STEMS = ["dialogue.wav", "music.wav", "effects.wav"]
MIXES = ["cinema.wav", "tv.wav", "dithered.wav"]
SECONDS = 10


def run(folder, *arguments, **settings):
    started = time.monotonic()
    printed = subprocess.check_output(
        [PROGRAM, *arguments], cwd=folder, env=os.environ | settings, text=True
    )
    return printed, time.monotonic() - started


def check(folder, seconds):
    """Returns what `show` prints."""
    stems = [word for stem in STEMS for word in ("--stem", stem)]
    _, pack_time = run(folder, "pack", "--out", "film.stems", *stems, *MIXES)
    _, unpack_time = run(folder, "unpack", "film.stems", "out", STET_CORES="1")
    shown, _ = run(folder, "show", "film.stems")
    print(f"{folder}: packed in {pack_time:.1f} s, and unpacked on one core in {unpack_time:.1f} s")
    print(shown)

    for name in STEMS + MIXES:
        assert filecmp.cmp(f"{folder}/{name}", f"{folder}/out/{name}", shallow=False), name
    assert unpack_time < seconds, "unpacking all the tracks on one core has to outrun playback"

    bits = {
        name: 8 * int(size.replace(",", "")) / (seconds * 48000 * 2)
        for name, size in re.findall(r"^(\S+): .* stored in ([\d,]+)", shown, re.MULTILINE)
    }
    assert bits["cinema.wav"] < 0.05, "a plain mix adds very little"
    assert bits["dithered.wav"] < 1.5, "a dithered mix adds only its dither"
    assert bits["tv.wav"] < 3, "a limited mix still gains from its stems"
    return shown


def repeat(source, folder, times):
    os.mkdir(folder)
    for name in STEMS + MIXES:
        with wave.open(f"{source}/{name}") as short, wave.open(f"{folder}/{name}", "wb") as long:
            long.setparams(short.getparams())
            samples = short.readframes(short.getnframes())
            for _ in range(times):
                long.writeframes(samples)


def check_drop(folder, shown):
    """A drop leaves the other tracks as they were, and takes about as long as a durable copy."""
    started = time.monotonic()
    with open(shutil.copy(f"{folder}/film.stems", f"{folder}/copy.stems")) as copied:
        os.fsync(copied.fileno())
    copy_time = time.monotonic() - started
    printed, drop_time = run(folder, "drop", "-o", "fewer.stems", "film.stems", "tv.wav")
    print(f"{folder}: dropped a mix in {drop_time:.2f} s, and copied in {copy_time:.2f} s")

    # Both are so quick that one stall of the disk could outweigh them.
    assert printed == "" and drop_time < 2 * copy_time + 1
    assert filecmp.cmp(f"{folder}/film.stems", f"{folder}/copy.stems", shallow=False)
    others = re.sub(r"^tv\.wav: .*\n(  .*\n)*", "", shown, flags=re.MULTILINE)
    assert run(folder, "show", "fewer.stems")[0] == others

    shutil.rmtree(f"{folder}/out")
    run(folder, "unpack", "fewer.stems", "out")
    kept = [name for name in STEMS + MIXES if name != "tv.wav"]
    assert sorted(os.listdir(f"{folder}/out")) == sorted(kept)
    assert filecmp.cmpfiles(folder, f"{folder}/out", kept, shallow=False)[0] == kept
    for name in ("copy.stems", "fewer.stems"):
        os.remove(f"{folder}/{name}")


def check_damage(folder):
    """All the tracks are restored side by side, but only those before a damaged one may appear."""
    with open(f"{folder}/film.stems", "r+b") as archive:
        archive.seek(os.path.getsize(archive.name) // 2)
        archive.write(b"scratch")
    result = subprocess.run(
        [PROGRAM, "unpack", "film.stems", "damaged"], cwd=folder, capture_output=True, text=True
    )
    assert (result.returncode, result.stderr) == (1, "stempack: the archive is damaged in music.wav\n")
    assert os.listdir(f"{folder}/damaged") == ["dialogue.wav"]
    assert filecmp.cmp(f"{folder}/dialogue.wav", f"{folder}/damaged/dialogue.wav", shallow=False)

    # A drop has written much of its draft by the time that it meets the damage.
    names = sorted(os.listdir(folder))
    refused = subprocess.run(
        [PROGRAM, "drop", "-o", "new", "film.stems", "tv.wav"], cwd=folder, capture_output=True, text=True
    )
    assert (refused.returncode, refused.stderr) == (1, result.stderr)
    assert sorted(os.listdir(folder)) == names


def check_brief_stem():
    """A mix is first judged by an excerpt, which misses most of these brief uses of a stem."""
    os.mkdir("brief")
    rng, frames = random.Random(2), 64 * 8192 * 4
    bed = write("brief/bed.wav", [ringing(rng, 30011, 300, 9000) * 70], 24)[0][:frames]
    names, shots = [], []
    for number in range(4):
        shot = write(f"brief/shot{number}.wav", [ringing(rng, 3000, 900, 9000)], 24)[0]
        start = 500_000 * number + 77_777
        for i, sample in enumerate(shot):
            bed[start + i] += sample
        names += ["-s", f"shot{number}.wav"]
        shots.append(f"shot{number}.wav, {start:,} frames")

    # The last is used again, at another delay.
    for i, sample in enumerate(shot):
        bed[1_888_888 + i] += sample
    shots.append("shot3.wav, 1,888,888 frames")
    write("brief/mix.wav", [bed], 24)
    run("brief", "pack", "-o", "film.stems", "-s", "bed.wav", *names, "mix.wav")
    run("brief", "unpack", "film.stems", "out")
    shown, _ = run("brief", "show", "film.stems")
    assert filecmp.cmp("brief/mix.wav", "brief/out/mix.wav", shallow=False)
    assert all(shot in shown for shot in shots), shown


check_brief_stem()
for depth in (16, 24):
    make_delivery(f"{depth}-bit", SECONDS, depth)
    shown = check(f"{depth}-bit", SECONDS)
    for found in (
        "dialogue.wav, in step",
        "music.wav, 960 frames (0.0200 s) late",
        "effects.wav, 2,400 frames (0.0500 s) early",
        "music.wav, 300,000 frames (6.2500 s) late",
    ):
        assert found in shown, found

# Stems that loop also have many delays that are almost right.
minutes = int(sys.argv[1]) if len(sys.argv) > 1 else 2
repeat("24-bit", "long", minutes * 60 // SECONDS)
check_drop("long", check("long", minutes * 60))
check_damage("long")
