#!/usr/bin/env python3
# A run that's 30 times as long, with some 10 million events, takes no more memory. One thread
# runs a different loop from several, so both are tried.
import os
import subprocess


def peak_kilobytes(threads, days):
    # A child's peak starts at this script's own size, so these buffers have to be larger than that.
    command = [os.environ["PROGRAM"], "--locks", "1024", "--buffers", "500000"]
    command += ["--threads", str(threads), "--days", str(days)]
    process = subprocess.Popen(command, stdout=subprocess.PIPE)
    report = process.stdout.read()
    _, status, usage = os.wait4(process.pid, 0)
    assert status == 0 and report.endswith(b"The runs match.\n"), report
    return usage.ru_maxrss


for threads in (1, 4):
    short, long = peak_kilobytes(threads, 8), peak_kilobytes(threads, 240)
    print(f"on {threads}: {short} KB, then {long} KB")
    assert long < short + 2048
