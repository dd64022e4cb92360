"""Helps scripts to write slides, and to run the built program on chip.json."""
import json
import os
import pty
import select
import time


def line(start, end, width):
    return {"from": dict(zip("xy", start)), "to": dict(zip("xy", end)), "width": width}


def inlet(x, y, concentration):
    well = {"inlet": {"pressure": 100, "concentration": concentration}}
    return {"cell": {"x": x, "y": y}, "well": well}


def outlet(x, y, target):
    return {"cell": {"x": x, "y": y}, "well": {"outlet": {"target": target}}}


def slide_of(lines, wells, gap=1, zigzags=()):
    return {"gap": gap, "lines": lines, "wells": wells, "zigzags": list(zigzags)}


def run(keys):
    child, terminal = pty.fork()
    if child == 0:
        os.execve(os.environ["PROGRAM"], ["mixer", "chip.json"], {"TERM": "xterm"})
    while True:
        assert select.select([terminal], [], [], 120)[0], "it stopped responding"
        try:
            output = os.read(terminal, 65536)
        except OSError:  # The program has closed its terminal.
            break
        if not output:
            break
        if keys:
            os.write(terminal, keys)
            keys = b""
    assert os.waitpid(child, 0)[1] == 0


def press_z(slide, name):
    """Returns the slide after one z with all of it marked. The time counts opening and saving."""
    with open("chip.json", "w") as file:
        json.dump(slide, file)
    started = time.monotonic()
    run(b"HKm" + b"L" * 30 + b"J" * 10 + b"zq")
    seconds = time.monotonic() - started
    assert seconds < 5, f"a press on {name} took {seconds:.1f} s"
    with open("chip.json") as file:
        return json.load(file)
