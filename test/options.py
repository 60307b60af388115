#!/usr/bin/env python3
# Checks what the built program, PROGRAM, says to its options. --help ends the process, so a test
# in src/main.tests can't try it.
import os, subprocess


def run(option):
    ended = subprocess.run([os.environ["PROGRAM"], option], capture_output=True, text=True)
    return ended.returncode, ended.stdout, ended.stderr


status, output, _ = run("--help")
assert status == 0 and output.startswith("usage: snow"), output
assert run("--big") == (2, "", "snow: unknown option --big (see --help)\n")
