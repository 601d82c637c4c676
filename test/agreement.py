#!/usr/bin/env python3
"""Reads the built program's card as a musician would, and listens for each thing in its sound.

It knows the tempo and where a panel's first beat is drawn, and nothing of how either file is made.
"""
import array
import os
import random
import subprocess
import wave
import xml.etree.ElementTree as xml
from operator import add

PULSE = 4000  # Frames in an eighth of a beat.
BEAT = 8 * PULSE
BAR = 4 * BEAT
ITEMS = ["bread", "dates", "jar"]
LOUD = 22_900  # Above 70% of full scale, the peaks are rounded off.


class Piece:
    def __init__(self, arguments, basket=None):
        packing = ["--basket", basket] if basket else []
        command = [os.environ["PROGRAM"], *arguments, *packing, "--out", "piece"]
        subprocess.run(command, check=True, stdout=subprocess.DEVNULL)
        with wave.open("piece/sound.wav") as sound:
            assert sound.getparams()[:3] == (2, 2, 48_000)
            self.stereo = array.array("h", sound.readframes(sound.getnframes()))
        self.samples = list(map(add, self.stereo[::2], self.stereo[1::2]))
        self.bars = []  # Each panel, as many times as it says to play it.
        for panel in xml.parse("piece/card.svg").iterfind(".//*[@class='panel']"):
            assert panel.findtext("*[@class='number']") == str(len(self.bars) + 1)
            self.bars += [panel] * int(panel.findtext("*[@class='count']", "×1").removeprefix("×"))

    def drawn(self, kind):
        """Returns the frame at which each symbol of this class stands, and its text."""
        found = []
        for number, panel in enumerate(self.bars):
            for symbol in panel.iterfind(f".//*[@class='{kind}']"):
                placed = symbol[0] if len(symbol) else symbol
                x = int(placed.get("x") or placed.get("cx"))
                found.append((number * BAR + (x - 46) // 9 * PULSE, symbol.text))
        return found

    def times(self, kind):
        return [frame for frame, _ in self.drawn(kind)]


def loudness(samples):
    return sum(map(abs, samples)) / max(len(samples), 1)


def onsets(samples):
    """Returns each pulse at which the sound jumps, from the 10 ms before it to the 10 ms after."""
    return [
        at
        for at in range(0, len(samples), PULSE)
        if loudness(samples[at : at + 480]) > 1.6 * loudness(samples[max(at - 480, 0) : at]) + 100
    ]


def check_rope(empty):
    """With nothing in the basket, a sound begins at each mark but a hold, and nowhere else."""
    [thanks] = empty.times("thanks")
    played = [frame for frame, sign in empty.drawn("mark") if sign not in ".,"]
    assert onsets(empty.samples[: thanks + PULSE]) == played + [thanks]


def check_item(item, piece, empty):
    """What one item adds to the sound begins at each of its dots, and ends with its spill."""
    alone = [sample - rope for sample, rope in zip(piece.samples, empty.samples, strict=True)]
    knocks, spills = piece.times(f"knock {item}"), piece.times(f"spill {item}")
    if not spills:
        assert onsets(alone) == knocks
        return False

    [spill] = spills
    assert onsets(alone[: spill + PULSE]) == knocks + [spill]
    assert dict(piece.drawn("mark"))[spill] in "/^"
    assert loudness(alone[spill + BEAT : spill + BEAT + PULSE]) > 500, "it should be heard to land"
    assert not any(alone[spill + 3 * BEAT :]), "it should have dropped out of the music"
    return True


def check_together(full, singles, empty):
    """The full basket has just the symbols, and just the sounds, of the rope and each item alone."""
    for kind in ["mark", "thanks"]:
        assert all(piece.drawn(kind) == empty.drawn(kind) for piece in [full, *singles])
    for item, single in zip(ITEMS, singles):
        for kind in [f"knock {item}", f"spill {item}"]:
            assert full.times(kind) == single.times(kind)

    peaks = 0
    parts = [piece.stereo for piece in [full, empty, *singles]]
    for at, (heard, rope, bread, dates, jar) in enumerate(zip(*parts, strict=True)):
        # Each single has the rope in it too. The six terms are each rounded by up to a half.
        if abs(heard - (bread + dates + jar - 2 * rope)) > 3:
            assert max(abs(part[at]) for part in parts) > LOUD, f"frame {at // 2} is wrong"
            peaks += 1
    assert peaks < len(full.stereo) / 1000, "only the odd peak should be rounded off"


def check(arguments):
    """Returns what spills."""
    print(*arguments, flush=True)
    empty = Piece(arguments, "nothing")
    check_rope(empty)
    singles = [Piece(arguments, item) for item in ITEMS]
    spilled = [item for item, single in zip(ITEMS, singles) if check_item(item, single, empty)]
    check_together(Piece(arguments), singles, empty)
    return spilled


assert check(["--example", "safe"]) == []
assert check(["--example", "near-disaster"]) == ["jar"]
assert check(["^"]) == ITEMS
assert check(["v, ^^./^ v^"]) == ITEMS
assert check(["/,"]) == []
assert check(["^v ,."]) == []  # This one has 35 panels.

# This waits on the ground, at each pace, across a change of pace, and off the beat.
check([".... .... ^... .... .... ^^^^ .... .... .... ^^^^ //.. .... .... ^^^^ ^,... .... .... ^^^^"])

# A rescue depends on the basket, so it's checked by way of its line as played.
rescued = Piece(["^", "--rescue", "--from", "32"])
as_played = "^^^^ ^^^^ ^^^^ ^^^^ ^,^^^"
assert check([as_played]) == ["jar"]
again = Piece([as_played])
assert rescued.stereo == again.stereo
for kind in ["mark", "thanks", *(f"{what} {item}" for what in ["knock", "spill"] for item in ITEMS)]:
    assert rescued.drawn(kind) == again.drawn(kind)

# Each of these gains more than it slips. Set LINES_TO_TRY to search further.
chance = random.Random(5)
for _ in range(int(os.environ.get("LINES_TO_TRY", 4))):
    marks = [*"^^/", *chance.choices("/^.,", k=chance.randrange(6)), *"v" * chance.randrange(3)]
    chance.shuffle(marks)
    check(["".join(marks)])
