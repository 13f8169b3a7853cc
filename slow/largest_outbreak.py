#!/usr/bin/env python3
"""Plays test/large_apiary.py with two full seasons, which is too slow for the gate.

Run `stet build` first, and then this with no arguments.
"""
import os
import pathlib
import socket
import sys
import tempfile

PROJECT = pathlib.Path(__file__).resolve().parent.parent

with socket.create_server(("127.0.0.1", 0)) as free:
    port = free.getsockname()[1]
os.environ.update(PROGRAM=str(PROJECT / "tmp/main"), PORT=str(port), URL=f"http://127.0.0.1:{port}")
os.environ.pop("DATA", None)  # The server has to save in the scratch folder, and never in a real record.
sys.path.insert(0, str(PROJECT / "test"))

from built_server import run
from large_apiary import MOVES, play

with tempfile.TemporaryDirectory() as folder:
    os.chdir(folder)
    run(lambda: play(moves_last_year=MOVES))
print("passed")
