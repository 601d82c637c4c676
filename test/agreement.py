#!/usr/bin/env python3
"""Reads the built program's card as a musician would, and listens for each thing in its sound.

It knows the tempo and where a panel's first beat is drawn, and nothing of how either file is made.
"""
import array
import os
import subprocess
import wave
import xml.etree.ElementTree as xml

PULSE = 4000  # Frames in an eighth of a beat.
BEAT = 8 * PULSE
BAR = 4 * BEAT


class Piece:
    def __init__(self, arguments, basket):
        command = [os.environ["PROGRAM"], *arguments, "--basket", basket, "--out", "piece"]
        subprocess.run(command, check=True, stdout=subprocess.DEVNULL)
        with wave.open("piece/sound.wav") as sound:
            assert sound.getparams()[:3] == (2, 2, 48_000)
            stereo = array.array("h", sound.readframes(sound.getnframes()))
        self.samples = [left + right for left, right in zip(stereo[::2], stereo[1::2])]
        self.card = xml.parse("piece/card.svg")

    def drawn(self, kind):
        """Returns the frame at which each symbol of this class stands, and its text."""
        found = []
        for number, panel in enumerate(self.card.iterfind(".//*[@class='panel']")):
            assert panel.find("*[@class='number']").text == str(number + 1)
            for symbol in panel.iterfind(f".//*[@class='{kind}']"):
                placed = symbol[0] if len(symbol) else symbol
                x = int(placed.get("x") or placed.get("cx"))
                found.append((number * BAR + (x - 46) // 9 * PULSE, symbol.text))
        return found

    def times(self, kind):
        return [frame for frame, _ in self.drawn(kind)]


def loudness(samples):
    return sum(map(abs, samples)) / max(len(samples), 1)


def onsets(samples):
    """Returns each pulse at which the sound jumps, from the 10 ms before it to the 10 ms after."""
    return [
        at
        for at in range(0, len(samples), PULSE)
        if loudness(samples[at : at + 480]) > 1.6 * loudness(samples[max(at - 480, 0) : at]) + 100
    ]


def check_rope(empty):
    """With nothing in the basket, a sound begins at each mark but a hold, and nowhere else."""
    [thanks] = empty.times("thanks")
    played = [frame for frame, sign in empty.drawn("mark") if sign not in ".,"]
    assert onsets(empty.samples[: thanks + PULSE]) == played + [thanks]


def check_item(item, piece, empty):
    """What one item adds to the sound begins at each of its dots, and ends with its spill."""
    alone = [sample - rope for sample, rope in zip(piece.samples, empty.samples, strict=True)]
    knocks, spills = piece.times(f"knock {item}"), piece.times(f"spill {item}")
    if not spills:
        assert onsets(alone) == knocks
        return False

    [spill] = spills
    assert onsets(alone[: spill + PULSE]) == knocks + [spill]
    assert dict(piece.drawn("mark"))[spill] in "/^"
    assert loudness(alone[spill + BEAT : spill + BEAT + PULSE]) > 500, "it should be heard to land"
    assert not any(alone[spill + 3 * BEAT :]), "it should have dropped out of the music"
    return True


for arguments, expected in [
    (["--example", "safe"], []),
    (["--example", "near-disaster"], ["jar"]),
    (["^"], ["bread", "dates", "jar"]),
    (["v, ^^./^ v^"], ["bread", "dates", "jar"]),
]:
    print(*arguments)
    empty = Piece(arguments, "nothing")
    check_rope(empty)
    items = ["bread", "dates", "jar"]
    assert [item for item in items if check_item(item, Piece(arguments, item), empty)] == expected
