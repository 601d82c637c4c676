#!/usr/bin/env python3
"""Stops $PROGRAM with real signals, and looks at what it leaves in its folder."""
import os
import pathlib
import signal
import subprocess
import tempfile
import time

STOPS = [signal.SIGINT, signal.SIGTERM, signal.SIGHUP]
LONG = "^" + "." * 200  # Its sound takes several seconds to write.
OLD = {"card.svg": b"an old card", "sound.wav": b"an old sound"}


def old_folder():
    folder = pathlib.Path(tempfile.mkdtemp(dir="."))
    for name, contents in OLD.items():
        (folder / name).write_bytes(contents)
    return folder


def start(folder, line):
    def set_signals():  # This script may itself have been started with some ignored.
        for stop in STOPS:
            signal.signal(stop, signal.SIG_DFL)

    command = [os.environ["PROGRAM"], line, "--out", folder]
    pipe = subprocess.PIPE
    return subprocess.Popen(command, stdout=pipe, stderr=pipe, preexec_fn=set_signals)


def wait_until(run, is_ready):
    while not is_ready():
        assert run.poll() is None, run.communicate()
        time.sleep(0.01)


def wait_for_more_sound(run, folder):
    def size():
        draft = folder / ".sound.wav.draft"
        return draft.stat().st_size if draft.exists() else 0

    wanted = size() + 5_000_000
    wait_until(run, lambda: size() > wanted)


def expect_stop(run, stop):
    run.send_signal(stop)
    try:
        assert run.wait(timeout=3) == -stop, run.returncode
    finally:
        run.kill()
    assert run.stderr.read() == b""


def expect_old_files(folder):
    assert sorted(os.listdir(folder)) == sorted(OLD), os.listdir(folder)
    assert all((folder / name).read_bytes() == contents for name, contents in OLD.items())


def while_writing(stop):
    folder = old_folder()
    run = start(folder, LONG)
    wait_for_more_sound(run, folder)
    expect_stop(run, stop)
    expect_old_files(folder)


for stop in STOPS:
    while_writing(stop)
