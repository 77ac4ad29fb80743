"""Makes up a film's delivery to try stempack on: three stereo stems, and mixes of them.

Usage: python3 delivery.py FOLDER [SECONDS [BITS]]

It shares no code with stempack, so it stands in for somebody else's mixing desk.
"""

import math
import os
import random
import struct
import sys
import wave
from array import array

RATE = 48000
FULL_SCALE = 2 ** 23


def ringing(rng, frames, pitch, level):
    """Noise through a resonance."""
    pull = 1.96 * math.cos(2 * math.pi * pitch / RATE)
    last = before = 0.0
    samples = []
    for _ in range(frames):
        last, before = pull * last - 0.9604 * before + level * (rng.random() - 0.5), last
        samples.append(last)
    return samples


def fader(points, frames):
    """The gain at each frame, on straight lines between (share of the length, decibels) points."""
    corners = [(round(share * frames), 10 ** (decibels / 20)) for share, decibels in points]
    return [
        low + (high - low) * i / (end - start)
        for (start, low), (end, high) in zip(corners, corners[1:])
        for i in range(end - start)
    ]


def make_stems(rng, frames):
    # The dialogue is one voice, panned a little to the left, with pauses.
    voice = [
        sample * max(0.0, math.sin(i / 9000)) ** 2
        for i, sample in enumerate(ringing(rng, frames, 400, 0.012))
    ]
    dialogue = [[0.83 * sample for sample in voice], [0.56 * sample for sample in voice]]

    # The music is a new pair of notes every half second, over a soft pad.
    pitches = [220 * 2 ** (rng.randrange(24) / 12) for _ in range(frames // 24000 + 1)]
    music = [
        [
            pad + 0.15 * math.exp(-(i % 24000) / 6000)
            * math.sin(2 * math.pi * ratio * pitches[i // 24000] * (i % 24000) / RATE)
            for i, pad in enumerate(ringing(rng, frames, 200, 0.0003))
        ]
        for ratio in (1, 1.5)
    ]

    # The effects are a crash every two seconds.
    effects = [
        [
            sample * math.exp(-(i % 96000) / 4000)
            for i, sample in enumerate(ringing(rng, frames, pitch, 0.08))
        ]
        for pitch in (2500, 3100)
    ]
    return {"dialogue": dialogue, "music": music, "effects": effects}


def mix(frames, *parts):
    """Each part is a stem, its delay in frames and its fader's points."""
    channels = [[0.0] * frames, [0.0] * frames]
    for stem, delay, points in parts:
        gains = fader(points, frames)
        for side in (0, 1):
            heard = [0] * max(delay, 0) + stem[side][max(-delay, 0):] + [0] * max(-delay, 0)
            channels[side] = [
                total + gain * sample for total, gain, sample in zip(channels[side], gains, heard)
            ]
    return channels


def limited(channels, boost, ceiling):
    gain, out = 1.0, [[], []]
    for left, right in zip(*channels):
        peak = boost * max(abs(left), abs(right), 1.0)
        gain = min(gain + (1 - gain) / 2400, ceiling / peak)
        out[0].append(boost * gain * left)
        out[1].append(boost * gain * right)
    return out


def write(path, channels, bits):
    """Rounds and clips the samples, saves them, and returns them as they were saved."""
    top = 2 ** (bits - 1)
    channels = [[min(max(round(sample), -top), top - 1) for sample in side] for side in channels]
    with wave.open(path, "wb") as out:
        out.setparams((len(channels), bits // 8, RATE, 0, "NONE", ""))
        out.writeframes(b"".join(
            sample.to_bytes(bits // 8, "little", signed=True)
            for frame in zip(*channels) for sample in frame
        ))
    return channels


def write_floats(path, channels):
    """Like `write`. The samples are in the steps of a 24-bit one."""
    floats = array("f", (sample / FULL_SCALE for frame in zip(*channels) for sample in frame))
    count, size = len(channels), 4 * len(floats)
    with open(path, "wb") as out:
        out.write(b"RIFF" + struct.pack("<I", 36 + size) + b"WAVEfmt ")
        out.write(struct.pack("<IHHIIHH", 16, 3, count, RATE, 4 * count * RATE, 4 * count, 32))
        out.write(b"data" + struct.pack("<I", size) + floats.tobytes())
    return [[FULL_SCALE * sample for sample in floats[side::count]] for side in range(count)]


def make_delivery(folder, seconds=10, bits=24):
    rng = random.Random(1)
    frames, top = seconds * RATE, 2 ** (bits - 1)
    os.makedirs(folder, exist_ok=True)

    def save(name, channels):
        return write(os.path.join(folder, name + ".wav"), channels, bits)

    dialogue, music, effects = (
        save(name, [[top * sample for sample in side] for side in stem])
        for name, stem in make_stems(rng, frames).items()
    )
    cinema = mix(
        frames,
        (dialogue, 0, [(0, -1), (1, -1)]),
        (music, 960, [(0, -3), (0.21, -3), (0.26, -14), (0.7, -14), (0.83, -3), (1, -3)]),
        (effects, -2400, [(0, -6), (0.5, -6), (1, -12)]),
    )
    save("cinema", cinema)
    save("tv", limited(cinema, 3.5, 0.89 * top))
    no_dialogue = mix(
        frames,
        (music, 300000, [(0, -40), (0.8, -2), (1, -2)]),
        (effects, 0, [(0, -4), (1, -4)]),
    )
    dither = [[sample + rng.random() - rng.random() for sample in side] for side in no_dialogue]
    save("dithered", dither)


if __name__ == "__main__":
    make_delivery(sys.argv[1], *map(int, sys.argv[2:]))
