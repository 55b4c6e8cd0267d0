#!/usr/bin/env python3
"""Checks in a browser that ids in any script can be read on the drawing."""
import os
import pathlib
import subprocess
import sys

from browser import CHROMIUM, faults, lay_out, text_of


def draw(trays, rows):
    """Returns how the program ran, and its drawing."""
    pathlib.Path("trays").write_text(trays, "utf-8")
    pathlib.Path("cables").write_text("id,route,diameter,min_bend_radius\n" + rows, "utf-8")
    command = [os.environ["PROGRAM"], "trays", "cables", "-o", "iso.svg"]
    return subprocess.run(command, capture_output=True, encoding="utf-8"), pathlib.Path("iso.svg").read_text("utf-8")


def expect_readable(lines, ids):
    found = [fault for line in lines for fault in faults(line, ids)]
    assert not found, f"{len(found)} faults, such as {found[:5]}"


def check_roman_hebrew_and_arabic():
    ids = roman, hebrew, arabic = "TRAY-Ⅷ-Ⅻ", "מגש-12", "حامل-7"
    ran, drawing = draw(
        f"segment {roman} from 0,0,5000 to 6000,0,5000 width 300 fill 9000\n"
        "fitting F at 6000,0,5000 radius 600\n"
        f"segment {hebrew} from 6000,0,5000 to 6000,5000,5000 width 300 fill 9000\n"
        "fitting G at 6000,5000,5000 radius 600\n"
        f"segment {arabic} from 6000,5000,5000 to 6000,5000,1000 width 300 fill 9000\n",
        f"W1,{roman} {hebrew} {arabic},40,480\nW2,{hebrew},10,100\nW3,{hebrew} {arabic},10,100\n",
    )
    assert (ran.returncode, ran.stdout) == (0, "W1: drawn\nW2: drawn\nW3: drawn\n"), ran
    [lines] = lay_out([drawing])
    titles = {f"{roman}: 1 cable", f"{hebrew}: 3 cables", f"{arabic}: 2 cables"}
    assert titles <= {text_of(line.letters) for line in lines}
    expect_readable(lines, ids)


if not CHROMIUM:
    pathlib.Path(os.environ["SKIP_FILE"]).write_text("chromium isn't on the PATH")
    sys.exit()
check_roman_hebrew_and_arabic()
