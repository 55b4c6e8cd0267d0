#!/usr/bin/env python3
"""Checks in a browser that ids in any script can be read on the drawing."""
import os
import pathlib
import random
import sys

from support.browser import CHROMIUM, faults, lay_out, text_of, visible
from support.program import run_lines

ALPHABETS = [
    "ABW", "ⅧⅫⅦ", "אבגמש", "حاملسع", "٠١٢٣", "۴۵۶", "ߊߋߌ", "ܐܒܓ", "ЖШЮл", "桥架管", "தடடமழ", "ᙱᙲᙳ", "🔌⚡",
    ["e\u0301", "ש\u05b8", "ب\u064e", "ক\u09be"], ["ی\u200cه", "a\u200bb"],
]

# Between them, these put an id in each kind of tag, reason and warning, and in a route that wraps.
TRAYS = """
segment {0} from 0,0,5000 to 6000,0,5000 width 300 fill 9000
segment {1} from 6000,0,5000 to 12000,0,5000 width 300 fill 9000
segment {2} from 6000,0,5000 to 10000,0,1000 width 300 fill 100
segment {3} from 12000,0,5000 to 12000,400,5000 width 300 fill 9000
segment {4} from 12000,400,5000 to 0,0,5000 width 300 fill 9000
segment {5} from 10000,0,1000 to 10000,3000,1000 width 300 fill 9000
fitting {6} at 6000,0,5000 radius 600
fitting {7} at 12000,0,5000 radius 600
fitting {8} at 12000,400,5000 radius 300
fitting {9} at 0,0,5000 radius 100
"""
ROWS = """
{10},{0} {1} {3} {4} {0} {1} {3} {4} {0} {1} {3} {4} {0} {1} {3} {4},10,100
{11},{1} {2},10,100
{12},{1} {3},10,700
{13},{0} {2},20,100
{14},{2} {5},5,100
{15},{0} {2} {1},5,100
{16},{0} {5},5,100
{17},{19} {0},5,100
{18},{0} {19},5,100
{20},{0} * {3},5,100
{21},{0} * {2},20,100
{22},{0} * {2} * {0},5,100
{23},{0} * {19},5,100
"""
STAND_INS = [f"ID{number:02}" for number in range(24)]


def run_with_ids(ids):
    return run_lines(TRAYS.format(*ids).splitlines(), ROWS.format(*ids).splitlines())


def last_drawing():
    return pathlib.Path("iso.svg").read_text("utf-8")


def expect_readable(lines, ids):
    found = [fault for line in lines for fault in faults(line, ids)]
    assert not found, f"{len(found)} faults, such as {found[:5]}"


def check_roman_hebrew_and_arabic():
    ids = roman, hebrew, arabic = "TRAY-Ⅷ-Ⅻ", "מגש-12", "حامل-7"
    trays = [
        f"segment {roman} from 0,0,5000 to 6000,0,5000 width 300 fill 9000",
        "fitting F at 6000,0,5000 radius 600",
        f"segment {hebrew} from 6000,0,5000 to 6000,5000,5000 width 300 fill 9000",
        "fitting G at 6000,5000,5000 radius 600",
        f"segment {arabic} from 6000,5000,5000 to 6000,5000,1000 width 300 fill 9000",
    ]
    rows = [f"W1,{roman} {hebrew} {arabic},40,480", f"W2,{hebrew},10,100", f"W3,{hebrew} {arabic},10,100"]
    ran = run_lines(trays, rows)
    assert (ran.returncode, ran.stdout) == (0, "W1: drawn\nW2: drawn\nW3: drawn\n"), ran
    [lines] = lay_out([last_drawing()])
    titles = {f"{roman}: 1 cable", f"{hebrew}: 3 cables", f"{arabic}: 2 cables"}
    assert titles <= {text_of(line.letters) for line in lines}
    expect_readable(lines, ids)


def check_count_after_many_wide_letters():
    name = "ᙱᙲᙳ" * 20
    run_lines([f"segment {name} from 0,0,0 to 6000,0,0 width 300 fill 9000"], [f"W1,{name},10,100"])
    [lines] = lay_out([last_drawing()], font="serif")
    expect_readable([line for line in lines if name in text_of(line.letters)], [name])


def random_id(rng):
    """Has letters of one script or two, and may begin or end with figures or signs, which have no direction."""
    def letters():
        return "".join(rng.choices(rng.choice(ALPHABETS), k=rng.choice([1, 2, 4, 30])))

    parts = [rng.choice(["", "", "7-", "(", "<"]), letters(), rng.choice(["", "", "/" + letters()])]
    return "".join(parts) + rng.choice(["", "-12", "3", "-(2)", "!", "%"])


def check_random_ids():
    """Any ids give the words that ASCII ones do, and those can be read whichever font has the letters."""
    plain_run, plain_drawing = run_with_ids(STAND_INS), last_drawing()
    assert plain_run.stdout.count("rejected") == 11 and "warning" in plain_run.stderr
    plain_words = " ".join(text_of(line.letters) for line in lay_out([plain_drawing])[0])

    def with_ids(text, ids):
        for stand_in, name in zip(STAND_INS, ids):
            text = text.replace(stand_in, name)
        return text

    rng, id_lists, drawings = random.Random(0), [], []
    while len(drawings) < 40:
        ids = [random_id(rng) for _ in STAND_INS]
        if len(set(ids)) == len(ids):
            ran = run_with_ids(ids)
            assert (ran.stdout, ran.stderr) == (with_ids(plain_run.stdout, ids), with_ids(plain_run.stderr, ids))
            id_lists.append([visible(name) for name in ids])
            drawings.append(last_drawing())

    for ids, lines in zip(id_lists, lay_out(drawings), strict=True):
        assert " ".join(text_of(line.letters) for line in lines) == with_ids(plain_words, ids)
        expect_readable(lines, ids)

    # Only an id that's beyond ASCII can make a viewer leave its monospace font.
    for ids, lines in zip(id_lists, lay_out(drawings, font="serif"), strict=True):
        foreign = [name for name in ids if not name.isascii()]
        expect_readable([line for line in lines if any(name in text_of(line.letters) for name in foreign)], ids)


if not CHROMIUM:
    pathlib.Path(os.environ["SKIP_FILE"]).write_text("chromium isn't on the PATH")
    sys.exit()
check_roman_hebrew_and_arabic()
check_count_after_many_wide_letters()
check_random_ids()
