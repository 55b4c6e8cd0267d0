#!/usr/bin/env python3
"""Runs test/heaps.py's check on larger heaps. Run it in an empty folder, with PROGRAM set."""
import pathlib
import sys

sys.path.insert(0, str(pathlib.Path(__file__).parent.parent / "test"))
from support.tag_checks import check_random_heap

for seed in range(60):
    check_random_heap(seed, sizes=[1, 5, 30, 100, 400])
