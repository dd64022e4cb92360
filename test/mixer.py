"""Helps scripts to write slides, and to run the built program on chip.json."""
import json
import os
import pty
import select
import time


def line(start, end, width):
    return {"from": dict(zip("xy", start)), "to": dict(zip("xy", end)), "width": width}


def inlet(x, y, concentration, pressure=100):
    well = {"inlet": {"pressure": pressure, "concentration": concentration}}
    return {"cell": {"x": x, "y": y}, "well": well}


def outlet(x, y, target):
    return {"cell": {"x": x, "y": y}, "well": {"outlet": {"target": target}}}


def slide_of(lines, wells, gap=1, zigzags=()):
    return {"gap": gap, "lines": lines, "wells": wells, "zigzags": list(zigzags)}


def write_slide(slide):
    with open("chip.json", "w") as file:
        json.dump(slide, file)


def read_slide(name="chip.json"):
    with open(name) as file:
        return json.load(file)


def start():
    child, terminal = pty.fork()
    if child == 0:
        os.execve(os.environ["PROGRAM"], ["mixer", "chip.json"], {"TERM": "xterm"})
    return child, terminal


def wait_for(terminal, text):
    shown = b""
    while text not in shown:
        assert select.select([terminal], [], [], 120)[0], f"it didn't show {text}"
        shown += os.read(terminal, 65536)


def run(keys):
    child, terminal = start()
    while True:
        assert select.select([terminal], [], [], 120)[0], "it stopped responding"
        try:
            output = os.read(terminal, 65536)
        except OSError:  # The program has closed its terminal.
            break
        if not output:
            break
        if keys:
            os.write(terminal, keys)
            keys = b""
    assert os.waitpid(child, 0)[1] == 0
    os.close(terminal)


MARK_ALL = b"HKm" + b"L" * 30 + b"J" * 10


def press_z(slide, name):
    return press(slide, name, MARK_ALL + b"z")


def press_f(slide, name, x, y):
    return press(slide, name, MARK_ALL + b"m" + b"H" * 30 + b"K" * 10 + steps_to(x, y) + b"f")


def press_s(slide, name):
    return press(slide, name, b"s")


def steps_to(x, y):
    return b"L" * (x // 5) + b"l" * (x % 5) + b"J" * (y // 5) + b"j" * (y % 5)


def press(slide, name, keys):
    """Returns the slide after these keys. The time counts opening and saving."""
    write_slide(slide)
    started = time.monotonic()
    run(keys + b"q")
    seconds = time.monotonic() - started
    assert seconds < 5, f"{keys[-1:].decode()} on {name} took {seconds:.1f} s"
    return read_slide()


def serpentine(gap, spacing, tooth_spacing):
    """Returns one channel that covers the slide, with a small zigzag every `tooth_spacing` cells."""
    rows = range(2, 50, spacing)
    lines = [line((0, y), (149, y), 100) for y in rows]
    for turn, y in enumerate(rows[1:]):
        x = 0 if turn % 2 else 149
        lines.append(line((x, y - spacing), (x, y), 100))
    teeth = [
        {"start": {"x": x, "y": y}, "axis": "horizontal", "pitch": gap + 1, "swings": [-1]}
        for y in rows
        for x in range(gap + 2, 147 - 2 * gap, tooth_spacing)
    ]
    wells = [inlet(0, 2, 50), outlet(149 if len(rows) % 2 else 0, rows[-1], 30)]
    return slide_of(lines, wells, gap, teeth)


def knot(gap, rungs):
    """Returns a tall knot of channels, which is slow to solve, beside a box with much room."""
    lines = [line((x, 0), (x, 49), 100) for x in [1, 2, 5, 149]]
    lines += [line((1, y), (3 if y < rungs else 2, y), 100) for y in range(50)]
    lines += [line((3, 0), (3, rungs - 1), 100)]
    lines += [line((2, y), (149, y), 100) for y in [0, 49]]
    return slide_of(lines, [inlet(1, 0, 50), inlet(1, 49, 50), outlet(149, 49, 30)], gap)


def barely_diffusing(slide):
    return {**slide, "sample": {"diffusivity": 1, "max_spread": 0.1}}


def unmixed_serpentine(gap, spacing, tooth_spacing):
    """Returns a serpentine that's fed by a tee. Its one long channel passes 0,2."""
    slide = serpentine(gap, spacing, tooth_spacing)
    slide["lines"] += [line((0, 0), (0, 2), 100), line((0, 1), (1, 1), 100)]
    slide["wells"][:1] = [inlet(0, 0, 100, 10000), inlet(1, 1, 0, 9999.9)]
    return barely_diffusing(slide)


def unmixed_knot(slide):
    """Feeds a knot unevenly, and gives the channel that passes 149,0 stretches of many widths."""
    lines = [line((x, 0), (x + 7, 0), 50 + x) for x in range(9, 143, 7)]
    lines += [line((149, y), (149, y + 7), 300 + y) for y in range(0, 43, 7)]
    wells = [inlet(1, 0, 100, 10000), inlet(1, 1, 0, 9999.9)] + slide["wells"][2:]
    return barely_diffusing({**slide, "lines": slide["lines"] + lines, "wells": wells})
