#!/usr/bin/env python3
"""Closes a real terminal on a slide whose file has become a pipe, where some copies' names are taken."""
import json
import os
import signal

from mixer import line, slide_of, start, wait_for

with open("chip.json", "w") as file:
    json.dump(slide_of([line((0, 9), (9, 9), 100)], []), file)
os.mkdir("rescued-1.json")
os.symlink("nowhere.json", "rescued-2.json")
os.symlink("rescued-3.json", "rescued-3.json")
os.mkfifo("rescued-4.json")

child, terminal = start()
wait_for(terminal, b"pen up")
os.remove("chip.json")
os.mkfifo("chip.json")
os.write(terminal, b" lll")
wait_for(terminal, b"Not saved")
os.close(terminal)

assert os.waitstatus_to_exitcode(os.waitpid(child, 0)[1]) == -signal.SIGHUP
assert sorted(os.listdir()) == ["chip.json"] + [f"rescued-{number}.json" for number in range(1, 6)]
with open("rescued-5.json") as file:
    assert json.load(file)["lines"] == [line((0, 9), (9, 9), 100), line((2, 2), (5, 2), 100)]
