#!/usr/bin/env python3
"""Checks that a message costs about as much to simulate with many workers as with a few."""
import os
import re
import resource
import subprocess

# The larger tables cost a factor of 3 to 5. Looking through every job would cost 20 to 50.
MOST_SLOWDOWN = 15


def cpu_per_message(text, options):
    command = [os.environ["PROGRAM"], "measure", *options.split()]
    before = resource.getrusage(resource.RUSAGE_CHILDREN).ru_utime
    ran = subprocess.run(command, input=text, stdout=subprocess.PIPE, text=True, check=True)
    used = resource.getrusage(resource.RUSAGE_CHILDREN).ru_utime - before
    return used / int(re.search(r"messages: (\d+) sent", ran.stdout)[1])


slowdowns = []
for width, height in [(300, 300), (90_000, 1), (1, 90_000)]:
    text = ("p" * width + "\n") * height
    for faults in ["--loss 0 --repeats 0 --stalls 0", "--repeats 100", "--stalls 30"]:
        few = cpu_per_message(text, f"--memory 33 {faults} --workers 8")
        many = cpu_per_message(text, f"--memory 33 {faults} --workers 50000")
        slowdowns.append(many / few)
        print(f"{width}x{height} {faults}: {many / few:.1f} times the CPU for each message")

assert max(slowdowns) < MOST_SLOWDOWN
