#!/usr/bin/env python3
"""Closes a real terminal on a slide whose file has become a pipe, where some copies' names are taken."""
import os
import signal

from mixer import line, read_slide, slide_of, start, wait_for, write_slide

write_slide(slide_of([line((0, 9), (9, 9), 100)], []))
os.mkdir("rescued-1.json")
os.symlink("nowhere.json", "rescued-2.json")
os.symlink("rescued-3.json", "rescued-3.json")
os.mkfifo("rescued-4.json")

child, terminal = start()
wait_for(terminal, b"pen up")
os.remove("chip.json")
os.mkfifo("chip.json")
os.write(terminal, b" lll")
wait_for(terminal, b"Not saved")
os.close(terminal)

assert os.waitstatus_to_exitcode(os.waitpid(child, 0)[1]) == -signal.SIGHUP
assert sorted(os.listdir()) == ["chip.json"] + [f"rescued-{number}.json" for number in range(1, 6)]
assert read_slide("rescued-5.json")["lines"] == [line((0, 9), (9, 9), 100), line((2, 2), (5, 2), 100)]
