# Runs and times the built program, $PROGRAM, for the scripts beside this file.
import os
import resource
import subprocess

# This is processor time, since the scripts run side by side.
MOST_SECONDS = 2


def cpu_seconds_of_children():
    usage = resource.getrusage(resource.RUSAGE_CHILDREN)
    return usage.ru_utime + usage.ru_stime


# Gives it a drawer's text, prints how long it took, and returns the finished process.
def run(title, drawer_text, options=()):
    command = [os.environ["PROGRAM"], *options]
    start = cpu_seconds_of_children()
    result = subprocess.run(command, input=drawer_text, encoding="utf-8", capture_output=True)
    seconds = cpu_seconds_of_children() - start
    print(f"{title}: {seconds:.3f} s")
    assert seconds < MOST_SECONDS, title
    return result


# The same for a run that has to succeed. Returns what it printed.
def output(title, drawer_text, options=()):
    result = run(title, drawer_text, options)
    assert (result.returncode, result.stderr) == (0, ""), result.stderr
    return result.stdout
