"""Runs the built program, $PROGRAM, for the scripts in this folder."""
import os
import subprocess


def play(level, seed, lines):
    """Types the lines into a new game, and returns all that it prints."""
    command = [os.environ["PROGRAM"], "--level", str(level), "--seed", str(seed)]
    typed = "".join(line + "\n" for line in lines)
    return subprocess.run(command, input=typed, capture_output=True, encoding="utf-8", check=True).stdout
