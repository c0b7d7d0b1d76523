#!/usr/bin/env python3
# Runs the built program, $PROGRAM, on a year of issues. Each has fifty pairs of texts, and a pair
# of recordings of 2 GB, which are sparse files.
import datetime
import os
import pathlib
import subprocess

from recordings import record

coming = datetime.date(2026, 4, 5)
for weeks_ago in range(53):
    folder = pathlib.Path("news") / str(coming - datetime.timedelta(weeks=weeks_ago))
    folder.mkdir(parents=True)
    for half, mark in enumerate(["EN", "SM"]):
        for number in range(100, 150):
            (folder / f"hymn {number} {mark}.txt").write_text(f"{number} {weeks_ago:02}")

        # Past halves share a size, which is no reason to read them.
        record(folder / f"service {mark}.mp4", 2 * weeks_ago if weeks_ago > 0 else half)

command = [os.environ["PROGRAM"], "news", "--issue", str(coming)]
run = subprocess.run(command, capture_output=True, text=True, timeout=60)
assert (run.returncode, run.stderr) == (1, ""), run
assert run.stdout.startswith("Issue of 5 Apr 2026: 50 pieces need attention."), run.stdout
assert [line.strip() for line in run.stdout.splitlines() if "byte" in line] == [
    f"{coming}/hymn {number} SM.txt is byte for byte the same as {coming}/hymn {number} EN.txt."
    for number in range(100, 150)
], run.stdout
