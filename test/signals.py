#!/usr/bin/env python3
"""Sends the built program, $PROGRAM, a real Ctrl-C along with another interruption."""
import os
import signal
import subprocess
import time

examples = os.path.join(os.path.dirname(__file__), "..", "examples")
command = [os.environ["PROGRAM"], f"{examples}/car.json", f"{examples}/release.json", "--speed", "50"]


def read_until(process, text):
    assert any(text in line for line in process.stdout), f"it never printed {text}"


def start(saved):
    """Returns while the steering is erased. A script may inherit a Ctrl-C that's ignored."""
    process = subprocess.Popen(
        [*command, "--save", saved], stdout=subprocess.PIPE, text=True,
        preexec_fn=lambda: signal.signal(signal.SIGINT, signal.SIG_DFL),
    )
    read_until(process, "group doors: installed")
    return process


process = start("after-term.json")
process.terminate()
read_until(process, "steering: being rewritten with 7.3")
time.sleep(0.3)
process.send_signal(signal.SIGINT)
assert process.stdout.read().endswith("Still to be updated: driving, network, display.\n")
assert process.wait() == 1 and os.path.exists("after-term.json")

process = start("after-pipe.json")
read_until(process, "steering: running 7.4")
process.stdout.close()
time.sleep(0.7)  # The next news is 0.1 s away, and going back then takes 1.2 s.
process.send_signal(signal.SIGINT)
assert process.wait() == -signal.SIGPIPE and os.path.exists("after-pipe.json")

# Ctrl-C often takes the reader with it, and the exit code is then still the verdict's.
process = start("before-pipe.json")
process.send_signal(signal.SIGINT)
read_until(process, "steering: being rewritten with 7.3")
process.stdout.close()
assert process.wait() == 1 and os.path.exists("before-pipe.json")
