"""Runs the built program, $PROGRAM, for the scripts in this folder."""

import json
import os
import subprocess


def clock(minutes):
    return f"{minutes // 60:02}:{minutes % 60:02}"


def run(day_file, *options, stdout=subprocess.PIPE):
    """No day here should take more than a few seconds. The limit allows for a slow machine."""
    return subprocess.run(
        [os.environ["PROGRAM"], *options], input=json.dumps(day_file),
        stdout=stdout, stderr=subprocess.PIPE, encoding="utf-8", timeout=60,
    )
