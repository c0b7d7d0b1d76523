#!/usr/bin/env python3
# Runs the built program, $PROGRAM, on a year of issues. Each has a hundred differently titled files
# of one size, and a titled recording of 2 GB, which is a sparse file.
import datetime
import os
import pathlib
import resource
import subprocess

from recordings import record


def letters(number):
    return "".join("bcdfghklpz"[int(digit)] for digit in f"{number:04}")


def cpu_seconds():
    usage = resource.getrusage(resource.RUSAGE_CHILDREN)
    return usage.ru_utime + usage.ru_stime


coming = datetime.date(2026, 4, 5)
for leads in [1, 100]:
    for weeks_ago in range(53):
        folder = pathlib.Path(f"news{leads}") / str(coming - datetime.timedelta(weeks=weeks_ago))
        folder.mkdir(parents=True)
        for number in range(100):
            name = f"Notice {letters(number % leads)} - {letters(100 * weeks_ago + number)}.txt"
            (folder / name).write_text(f"{number:03} {max(weeks_ago, 1):02}")
        record(folder / f"Service - {letters(weeks_ago)}.mp4", weeks_ago)

    # Time on the processor doesn't count the waits of a busy machine.
    command = [os.environ["PROGRAM"], f"news{leads}", "--issue", str(coming)]
    before = cpu_seconds()
    run = subprocess.run(command, capture_output=True, text=True, timeout=60)
    seconds = cpu_seconds() - before
    assert (run.returncode, run.stderr) == (1, ""), run
    assert run.stdout.count("Its name varies.") == leads, run.stdout
    assert run.stdout.count("byte for byte the same as on 29 Mar 2026") == 100, run.stdout
    assert seconds < 1, seconds
