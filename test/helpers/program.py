"""Runs the built program."""
import json
import os
import subprocess


def run(stages, *options, timeout, **limits):
    """Returns the JSON report and the exit code, or fails after `timeout` seconds."""
    source = json.dumps({"limits": limits, "stages": stages}).encode()
    command = [os.environ["PROGRAM"], *options, "--json"]
    finished = subprocess.run(command, input=source, stdout=subprocess.PIPE, timeout=timeout)
    return json.loads(finished.stdout), finished.returncode
