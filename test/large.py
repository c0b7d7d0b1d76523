#!/usr/bin/env python3
# Runs the built program, $PROGRAM, on forty years of issues. Each of the latest has 200 photos with
# names of their own, and a recording of 2 GB, which is a sparse file.
import datetime
import os
import pathlib
import subprocess

from recordings import record

coming = datetime.date(2026, 4, 5)
for weeks_ago in range(40 * 52):
    date = coming - datetime.timedelta(weeks=weeks_ago)
    folder = pathlib.Path("news") / date.strftime("%m-%d-%Y")
    folder.mkdir(parents=True)
    (folder / f"sermon {date}.txt").write_text(f"sermon {max(weeks_ago, 1):04}")
    if weeks_ago > 60:
        continue

    if weeks_ago > 0:
        (folder / "hall hire.pdf").write_bytes(b"x" * 1_000_000)
    for photo in range(200):
        (folder / f"IMG_{weeks_ago:02}{photo:03}.jpg").write_text("photo")
    record(folder / "service.mp4", weeks_ago)

command = [os.environ["PROGRAM"], "news", "--issue", str(coming)]
run = subprocess.run(command, capture_output=True, text=True, timeout=60)
flagged = [line for line in run.stdout.splitlines() if not line.startswith("    ")]
assert (run.returncode, run.stderr) == (1, ""), run
assert flagged[:8] == [
    "Issue of 5 Apr 2026: 2 pieces need attention.",
    "Learned from 52 past issues, 6 Apr 2025 to 29 Mar 2026.",
    "",
    "ABSENT",
    "  hall hire",
    "",
    "CARRIED OVER",
    "  sermon",
], run.stdout
