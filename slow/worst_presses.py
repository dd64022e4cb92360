#!/usr/bin/env python3
"""Checks that z takes under five seconds on the hardest slides of up to 200 channels.

This measures time with little to spare, so run it alone, in an empty folder, with the built
program's path in PROGRAM.
"""
import os
import sys

sys.path.append(os.path.join(os.path.dirname(__file__), "..", "test"))
from mixer import knot, press_z, serpentine

# No zigzag changes these slides' blends, so each press tries all that it can.
press_z(knot(0, 20), "the knot")
press_z(serpentine(0, 2, 2), "the serpentine")
