"""Holds the built program to a time, without letting it get there by leaving more pipes."""
import os
import resource
import subprocess

from crew import field, number


def expect_plan(folder, options, seconds, most_left, sources=("J0",)):
    """The limit is on the processor's time, so that other work on the machine doesn't count."""
    command = [os.environ["PROGRAM"], folder, *options.split(), *(f"--source={at}" for at in sources)]
    before = os.times().children_user
    run = subprocess.run(
        command,
        capture_output=True,
        text=True,
        preexec_fn=lambda: resource.setrlimit(resource.RLIMIT_CPU, (seconds, seconds)),
    )
    assert run.returncode >= 0, f"{folder} {options}: unfinished after {seconds} seconds"
    assert run.returncode in (0, 1), (folder, options, run.stderr)
    left = number(field(run.stdout, "Pipes").split()[-2])
    print(f"{folder} {options}: {os.times().children_user - before:.1f} seconds, {left} left")
    assert left <= most_left, (folder, options, left)
