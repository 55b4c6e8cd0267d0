#!/usr/bin/env python3
"""Runs the built program on pipe racks and the like, and reads the tags back from its drawings."""
import itertools
import pathlib

from support.drawing import Drawing
from support.generators import fitting, segment
from support.picture import Picture
from support.plant import Plant
from support.program import run_files
from support.tag_checks import check_tags

# Each cable of a rack is given by the drop that it ends in, and its diameter.
LONG_RACK_CABLES = """
    PD10/22 CD2/14 CD8/18 CD4/11 CD1/14 CD10/11 ID8/9 ID4/12 PD6/22 PD1/22 CD4/14 ID1/12 PD8/42
    ID4/9 PD4/42 CD1/14 ID2/8 ID5/8 ID6/12 ID9/9 ID4/9 CD10/14 ID7/12 PD8/28 ID7/9 ID3/9 ID6/8
    CD9/11 PD9/42 CD8/18 PD8/22 CD10/18 ID7/12 PD3/28 PD4/28 CD9/14 ID6/9 CD9/18 ID1/9 ID9/8
    ID9/8 CD1/14 CD10/18 PD9/42 CD6/14 CD1/18 ID10/12 CD8/18 PD4/28 ID10/8 PD9/34 PD2/22 PD8/22
    CD4/14 PD10/28 CD5/11 PD3/34 ID3/12 CD5/14 ID6/9
"""
SHORT_RACK_CABLES = """
    PD5/22 CD1/14 CD4/18 CD2/11 CD1/14 CD5/11 ID4/9 ID2/12 PD3/22 PD1/22 CD6/11 CD6/11 ID2/9
    CD5/11 CD2/18 PD4/34 PD4/22 PD6/34 PD6/34 ID6/12 CD5/18 PD3/34 ID4/12 CD5/11 CD2/18 CD4/18
    PD3/34 PD4/22 PD5/42 CD4/18 PD4/22 CD6/18 ID5/9 ID2/8 ID2/8 PD5/28
"""
YARD_CABLES = "PD3/22 CD1/14 CD2/18 CD1/11 CD1/14 CD3/11"


def rack(bays, tiers="PCI", pitch=6000, spacing=450):
    """Returns a pipe rack. In each bay, each tier has a branch to one side, which ends in a drop."""
    lines = []
    for level, tier in enumerate(tiers):
        x, z = -900 * level, 5000 + spacing * level
        lines += [segment(f"{tier}R", (x, 0, 1800), (x, 0, z), 600, 30000), fitting(f"{tier}F", (x, 0, z), 900)]
        for bay in range(1, bays + 1):
            before, x = x, pitch * bay + 1500 * level
            y, radius = (4000, 450) if bay % 2 else (-4000, 600)
            lines += [
                segment(f"{tier}M{bay}", (before, 0, z), (x, 0, z), 600, 30000),
                fitting(f"{tier}T{bay}", (x, 0, z), 600),
                segment(f"{tier}B{bay}", (x, 0, z), (x, y, z), 300, 9000),
                fitting(f"{tier}E{bay}", (x, y, z), radius),
                segment(f"{tier}D{bay}", (x, y, z), (x, y, 1200), 150, 4000),
            ]
    return lines


def rack_cables(listed):
    rows = []
    for number, entry in enumerate(listed.split(), 1):
        drop, diameter = entry.split("/")
        tier, bay = drop[0], int(drop[2:])
        route = [f"{tier}R", *(f"{tier}M{n}" for n in range(1, bay + 1)), f"{tier}B{bay}", drop]
        rows.append(f"W{number},{' '.join(route)},{diameter},{12 * int(diameter)}")
    return rows


def expect_clear(drawing, longest_leader=400):
    clutter = drawing.clutter()
    assert not clutter, f"{len(clutter)} flaws, such as {clutter[:5]}"
    assert drawing.longest_leader() <= longest_leader, drawing.longest_leader()


def too_tight(bay):
    return (
        f"fitting PE{bay} has radius 450 mm, under the cable's minimum of 504 mm"
        f" (90° elevation change, PB{bay} to PD{bay})"
    )


def check_racks():
    expect_clear(check_tags(rack(10), rack_cables(LONG_RACK_CABLES), {"W29": too_tight(9), "W44": too_tight(9)}))
    expect_clear(check_tags(rack(6), rack_cables(SHORT_RACK_CABLES), {"W29": too_tight(5)}))


def check_dots_are_in_view():
    """Drops pass behind the branches of higher tiers, and close tiers hide each other's centre lines."""
    for trays in [rack(10), rack(7, "PCIE", 5000, 600), rack(7, spacing=300), rack(7, spacing=250)]:
        hidden = Picture(check_tags(trays, [], {}), Plant(trays)).hidden_leaders()
        assert not hidden, f"{len(hidden)} hidden, such as {hidden[:5]}"


def check_other_racks():
    for bays, tiers, pitch, spacing in itertools.product([2, 7, 20], ["PC", "PCI", "PCIE"], [5000, 8000], [300, 600]):
        print("rack", bays, tiers, pitch, spacing)
        drawing = check_tags(rack(bays, tiers, pitch, spacing), [], {})
        if (bays, tiers, pitch, spacing) != (20, "PCIE", 5000, 600):  # README.md gives this as the limit.
            expect_clear(drawing)


def check_run_across_the_yard():
    yard = segment("YARD", (18000, 0, 5000), (618000, 0, 5000), 600, 30000)
    check_tags(rack(3) + [yard], rack_cables(YARD_CABLES) + ["FAR,PR PM1 PM2 PM3 YARD,50,600"], {})


def check_long_ids():
    trays = [
        segment(f"U100-CT-LEVEL-{n:02}", (0, 0, 3000 + 300 * n), (3000, 0, 3000 + 300 * n))
        for n in range(1, 13)
    ]
    trays.append(segment("FEED", (0, 2000, 3000), (90000, 2000, 3000)))
    cables = ["W1,U100-CT-LEVEL-06,20,240", "W2,U100-CT-LEVEL-06,20,240", "W3,U100-CT-LEVEL-07,20,240"]
    full = "segment U100-CT-LEVEL-06 would hold 628.32 mm², over its rated fill of 500 mm²"
    check_tags(trays, cables, {"W2": full})


def check_example():
    """The example has room for its tags, so it keeps its size, and they stay close to their trays."""
    files = [pathlib.Path(__file__).parent.parent / "examples" / name for name in ["plant.trays", "cables.csv"]]
    assert run_files(*files).returncode == 1
    drawing = Drawing("iso.svg")
    assert drawing.sheet.right == 1320 and not drawing.faults()
    assert not Picture(drawing, Plant(files[0].read_text().splitlines())).stray_leaders()
    expect_clear(drawing, longest_leader=56)


check_example()
check_racks()
check_dots_are_in_view()
check_other_racks()
check_run_across_the_yard()
check_long_ids()
