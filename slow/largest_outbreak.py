#!/usr/bin/env python3
"""Plays test/large_apiary.py with two full seasons, which is too slow for the gate.

Run `stet build` first, and then this with no arguments.
"""
from scratch_server import run
from large_apiary import MOVES, play

run(lambda: play(moves_last_year=MOVES))
