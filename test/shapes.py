#!/usr/bin/env python3
"""Checks that packing's work doesn't grow far faster than the delivery does.

Time is the CPU's, and is compared with that of packing the same files as stems, which takes no
search. So the limit holds on a slow or busy machine too.
"""

import filecmp
import operator
import os
import random
import resource
import subprocess
import wave
from array import array

from delivery import write_floats

PROGRAM = os.environ["PROGRAM"]
RATE = 48000
MOST_TIMES_SLOWER = 60

rng = random.Random(1)


def hiss(samples):
    return array("h", array("b", rng.randbytes(samples)))


def save(path, channels, samples):
    if samples.typecode != "h":
        write_floats(path, [samples[side::channels] for side in range(channels)])
        return path
    with wave.open(path, "wb") as out:
        out.setparams((channels, 2, RATE, 0, "NONE", ""))
        out.writeframes(samples.tobytes())
    return path


def cpu_time(*arguments):
    before = resource.getrusage(resource.RUSAGE_CHILDREN)
    subprocess.check_call([PROGRAM, *arguments])
    after = resource.getrusage(resource.RUSAGE_CHILDREN)
    return after.ru_utime + after.ru_stime - before.ru_utime - before.ru_stime


def check(shape, channels, frames, spans, floats=False):
    """Mixes one stem for each span, which is its first frame in the mix and its length."""
    os.mkdir(shape)
    mix, stems = array("d" if floats else "h", [0]) * (channels * frames), []
    for number, (start, length) in enumerate(spans):
        stem = hiss(channels * length)
        if floats:
            stem = array("f", (937.1 * sample for sample in stem))
        stems += ["-s", save(f"{shape}/{number}.wav", channels, stem)]
        place = slice(channels * start, channels * (start + length))
        mix[place] = array(mix.typecode, map(operator.add, mix[place], stem))
    path = save(f"{shape}/mix.wav", channels, mix)

    unsearched = cpu_time("pack", "-o", f"{shape}/apart", *stems, "-s", path)
    searched = cpu_time("pack", "-o", f"{shape}/film", *stems, path)
    print(f"{shape}: {searched:.2f} s, which is {searched / unsearched:.0f} times as long as stems")

    subprocess.check_call([PROGRAM, "unpack", f"{shape}/film", f"{shape}/out"])
    assert filecmp.cmp(path, f"{shape}/out/mix.wav", shallow=False)
    saved = os.path.getsize(f"{shape}/apart") - os.path.getsize(f"{shape}/film")
    assert saved > 0.45 * os.path.getsize(path), "the stems have to be found"
    return searched < MOST_TIMES_SLOWER * unsearched


# A delivery can grow in its number of stems, of those that sound at once, and of channels.
SHAPES = {
    "spot-effects": (2, 20 * RATE, [(i * 6000, RATE // 2) for i in range(156)]),
    "long-stems": (2, 3 * RATE, [(0, 3 * RATE)] * 16),
    "surround-effects": (6, 10 * RATE, [(i * 11000, RATE // 2) for i in range(40)]),
    "many-channels": (64, RATE, [(0, RATE)] * 3),
    "many-float-channels": (64, RATE // 2, [(0, RATE // 2)] * 2, True),
}
too_slow = [shape for shape, sizes in SHAPES.items() if not check(shape, *sizes)]
assert not too_slow, too_slow
