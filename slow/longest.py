#!/usr/bin/env python3
"""Plays the longest ascent through $PROGRAM. It takes over a minute, and 4.2 GB of temporary disk."""
import os
import subprocess
import tempfile
import wave

line = "^" * 17 + "/v" * 16_189 + "/^^^"  # 32,399 beats, which end in bar 8,100.
with tempfile.TemporaryDirectory() as folder:
    command = [os.environ["PROGRAM"], line, "--out", folder]
    subprocess.run(command, check=True, stdout=subprocess.DEVNULL)
    with open(f"{folder}/card.svg") as card:
        assert card.read().count("class='panel'") == 8101
    with wave.open(f"{folder}/sound.wav") as sound:
        assert sound.getnframes() == 8102 * 128_000
        assert os.path.getsize(f"{folder}/sound.wav") == 44 + 4 * sound.getnframes()
