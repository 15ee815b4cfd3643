"""Runs $PROGRAM for the scripts here.

A script's argument sets roughly how many triangles each of its meshes has.
"""
import os
import subprocess
import sys
import time

TRIANGLES = int(sys.argv[1]) if len(sys.argv) > 1 else 500_000

# A run takes a second or so. One whose time grew with the square of the mesh would take hours.
TIME_LIMIT = 40


def run(*arguments, code=0, time_limit=TIME_LIMIT, stderr=None):
    start = time.monotonic()
    command = [os.environ["PROGRAM"], *arguments]
    done = subprocess.run(command, capture_output=True, text=True, timeout=time_limit)
    print(f"{time.monotonic() - start:6.2f} s  {' '.join(arguments)}")
    assert done.returncode == code, done.stderr[:1000]
    assert stderr in (None, done.stderr), done.stderr[:1000]
    return [line.split() for line in done.stdout.splitlines()[1:]] if code == 0 else done.stderr
