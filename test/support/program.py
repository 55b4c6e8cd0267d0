"""Runs the built program, $PROGRAM, in the current folder. No other Python file starts it."""
import os
import subprocess
import time

from support.plant import number

COLUMNS = "id,route,diameter,min_bend_radius"


def run_files(trays, schedule, drawing="iso.svg", pull_list=None):
    """Each argument names a file. Returns the exit code and what was printed, as subprocess does."""
    options = ["-o", drawing] + (["--pull-list", pull_list] if pull_list else [])
    return subprocess.run([os.environ["PROGRAM"], trays, schedule, *options], capture_output=True, encoding="utf-8")


def run_lines(trays, rows, header=COLUMNS, pull_list=None):
    """Writes the two files from their lines, and draws them in iso.svg."""
    for name, lines in [("trays", trays), ("cables", [header, *rows])]:
        with open(name, "w", encoding="utf-8") as out:
            print(*lines, sep="\n", file=out)
    return run_files("trays", "cables", pull_list=pull_list)


def run_schedule(trays, cables):
    """Does the same for the model's cables, and also saves their pull list in pull.csv."""
    has_priorities = any(cable.priority for cable in cables)
    rows = []
    for name, route, diameter, min_radius, priority in cables:
        row = f"{name},{' '.join(route)},{number(diameter)},{number(min_radius)}"
        rows.append(f"{row},{priority or ''}" if has_priorities else row)
    return run_lines(trays, rows, f"{COLUMNS},priority" if has_priorities else COLUMNS, pull_list="pull.csv")


def run_within_a_minute(trays, cables):
    started = time.monotonic()
    ran = run_schedule(trays, cables)
    seconds = time.monotonic() - started
    assert seconds < 60, seconds
    return ran
