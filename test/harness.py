# What the Python scripts share. It has no #! line, so it isn't run as a test.
import atexit
import os
import subprocess

MIDNIGHT = 1_772_290_800  # In Korea, on 1 March 2026.


# Starts the built program, $PROGRAM, and kills it if it's still running when the script ends. Its
# charts come through a pipe, and by default its log is the script's.
def start(options, stdin=subprocess.PIPE, stderr=None):
    command = [os.environ["PROGRAM"], *options.split()]
    worker = subprocess.Popen(command, stdin=stdin, stdout=subprocess.PIPE, stderr=stderr)
    atexit.register(worker.kill)
    return worker


# Writes a shell script of these commands, and returns the option that publishes through it.
def publish_with(*commands):
    with open("upload", "w") as program:
        program.write("\n".join(["#!/bin/sh", *commands, ""]))
    os.chmod("upload", 0o755)
    return "--publish ./upload"


def events_in(chart):
    return chart["reads"]["events"] + chart["likes"]["events"]
