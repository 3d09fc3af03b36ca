#!/usr/bin/env python3
# A run that's 30 times as long, with some 10 million events, takes no more memory.
import os
import subprocess


def peak_kilobytes(days):
    # A child's peak starts at this script's own size, so these buffers have to be larger than that.
    command = [os.environ["PROGRAM"], "--locks", "1024", "--threads", "4", "--buffers", "500000"]
    process = subprocess.Popen(command + ["--days", str(days)], stdout=subprocess.PIPE)
    report = process.stdout.read()
    _, status, usage = os.wait4(process.pid, 0)
    assert status == 0 and report.endswith(b"The runs match.\n"), report
    return usage.ru_maxrss


short, long = peak_kilobytes(8), peak_kilobytes(240)
print(f"{short} KB, then {long} KB")
assert long < short + 2048
