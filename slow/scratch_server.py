"""Runs the server that `stet build` made, on a free port and in a scratch folder."""
import os
import pathlib
import socket
import sys
import tempfile

PROJECT = pathlib.Path(__file__).resolve().parent.parent

with socket.create_server(("127.0.0.1", 0)) as free:
    PORT = free.getsockname()[1]
os.environ.update(PROGRAM=str(PROJECT / "tmp/main"), PORT=str(PORT), URL=f"http://127.0.0.1:{PORT}")
os.environ.pop("DATA", None)  # The server has to save in the scratch folder, and never in a real record.
sys.path.insert(0, str(PROJECT / "test"))

import built_server


def run(play):
    with tempfile.TemporaryDirectory() as folder:
        os.chdir(folder)
        built_server.run(play)
    print("passed")
