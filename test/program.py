"""Runs the built program, $PROGRAM, on the job in the working folder."""
import os
import subprocess


def command(minutes, *options):
    files = ["buses.csv", "site.csv"]
    return [os.environ["PROGRAM"], *files, "--slot-minutes", str(minutes), *options]


def run(minutes, *options):
    return subprocess.run(command(minutes, *options), capture_output=True)
