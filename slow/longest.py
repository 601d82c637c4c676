#!/usr/bin/env python3
"""Plays the longest ascent through $PROGRAM. It takes over a minute, and 4.2 GB of temporary disk."""
import array
import os
import subprocess
import tempfile
import wave

line = "^" * 17 + "/v" * 16_189 + "/^^^"  # 32,399 beats, which end in bar 8,100.
with tempfile.TemporaryDirectory() as folder:
    command = [os.environ["PROGRAM"], line, "--out", folder]
    subprocess.run(command, check=True, stdout=subprocess.DEVNULL)
    with open(f"{folder}/card.svg") as card:
        assert card.read().count("class='panel'") == 8101
    with wave.open(f"{folder}/sound.wav") as sound:
        assert sound.getnframes() == 8102 * 128_000
        assert os.path.getsize(f"{folder}/sound.wav") == 44 + 4 * sound.getnframes()

        # After six hours the sound still keeps time: the last marks and the amen begin on their
        # beats.
        for bar, beat in [(8099, 0), (8099, 1), (8099, 2), (8100, 3)]:
            sound.setpos(bar * 128_000 + beat * 32_000 - 480)
            before, after = (sum(map(abs, array.array("h", sound.readframes(480)))) for _ in "12")
            assert after > 1.6 * before + 100 * 480, (bar, beat)
