#!/usr/bin/env python3
"""Stops $PROGRAM with real signals, and looks at what it leaves in its folder."""
import fcntl
import os
import pathlib
import signal
import subprocess
import tempfile
import time

STOPS = [signal.SIGINT, signal.SIGTERM, signal.SIGHUP]
LONG = "^" + "." * 200  # Its sound takes several seconds to write.
OLD = {"card.svg": b"an old card", "sound.wav": b"an old sound"}


def old_folder():
    folder = pathlib.Path(tempfile.mkdtemp(dir="."))
    for name, contents in OLD.items():
        (folder / name).write_bytes(contents)
    return folder


def start(folder, line, *options, ignoring=None, stdout=subprocess.DEVNULL):
    def set_signals():  # This script may itself have been started with some ignored.
        for stop in STOPS:
            signal.signal(stop, signal.SIG_IGN if stop == ignoring else signal.SIG_DFL)

    command = [os.environ["PROGRAM"], line, *options, "--out", folder]
    return subprocess.Popen(command, stdout=stdout, stderr=subprocess.PIPE, preexec_fn=set_signals)


def wait_until(run, is_ready):
    while not is_ready():
        assert run.poll() is None, run.communicate()
        time.sleep(0.01)


def size(path):
    try:
        return path.stat().st_size
    except FileNotFoundError:
        return 0


def wait_for_more_sound(run, folder):
    draft = folder / ".sound.wav.draft"
    wanted = size(draft) + 5_000_000
    wait_until(run, lambda: size(draft) > wanted)


def expect_stop(run, stop):
    run.send_signal(stop)
    try:
        assert run.wait(timeout=3) == -stop, run.returncode
    finally:
        run.kill()
    assert run.stderr.read() == b""


def expect_old_files(folder):
    assert sorted(os.listdir(folder)) == sorted(OLD), os.listdir(folder)
    assert all((folder / name).read_bytes() == contents for name, contents in OLD.items())


def while_writing(stop):
    folder = old_folder()
    run = start(folder, LONG)
    wait_for_more_sound(run, folder)
    expect_stop(run, stop)
    expect_old_files(folder)


def while_searching(stop):
    folder = old_folder()
    run = start(folder, "^" * 15 + "," * 64_000 + "^" * 5, "--rescue")
    time.sleep(0.2)
    expect_stop(run, stop)
    expect_old_files(folder)


def while_waiting_for_another_run(stop):
    folder = old_folder()
    first = start(folder, LONG)
    wait_for_more_sound(first, folder)
    first.send_signal(signal.SIGSTOP)
    try:
        second = start(folder, "^")
        time.sleep(0.5)
        expect_stop(second, stop)
        assert sorted(os.listdir(folder)) == [".card.svg.draft", ".sound.wav.draft", *OLD]
    finally:
        first.send_signal(signal.SIGCONT)
    wait_for_more_sound(first, folder)
    expect_stop(first, stop)
    expect_old_files(folder)


def while_nobody_reads_the_report(stop):
    folder = old_folder()
    _unread, full = os.pipe()
    os.write(full, b" " * fcntl.fcntl(full, fcntl.F_GETPIPE_SZ))
    run = start(folder, "^", stdout=full)
    wait_until(run, lambda: size(folder / "card.svg") > len(OLD["card.svg"]))
    time.sleep(0.3)
    expect_stop(run, stop)
    assert sorted(os.listdir(folder)) == sorted(OLD)
    assert (folder / "card.svg").read_bytes().startswith(b"<svg")
    assert (folder / "sound.wav").read_bytes().startswith(b"RIFF")


def when_told_to_ignore_it(stop):
    """As nohup does for SIGHUP, and a script's & for SIGINT."""
    folder = old_folder()
    run = start(folder, LONG, ignoring=stop)
    wait_for_more_sound(run, folder)
    run.send_signal(stop)
    wait_for_more_sound(run, folder)
    expect_stop(run, STOPS[STOPS.index(stop) - 1])
    expect_old_files(folder)


for stop in STOPS:
    while_writing(stop)
    while_searching(stop)
    while_waiting_for_another_run(stop)
    while_nobody_reads_the_report(stop)
    when_told_to_ignore_it(stop)
