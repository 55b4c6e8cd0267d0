#!/usr/bin/env python3
"""Compares the program with the model on 10,000 cables, in a plant of some 5,400 segments and fittings."""
import random

from support.comparison import check_plant
from support.generators import square_plant

rng = random.Random(0)
check_plant(rng, square_plant(rng, size=30, fills=[10_000, 50_000]), cable_count=10_000, longest=30)
