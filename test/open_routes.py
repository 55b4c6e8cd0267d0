#!/usr/bin/env python3
"""Compares the program with the model on schedules in which most routes are open."""
from support.comparison import KINDS_FOR_OPEN_ROUTES, KINDS_OF_MESSAGE, check_random_plants
from support.generators import square_plant


def plant_with_ties(rng):
    """All its segments are equally long, and they're listed in any order."""
    lines = square_plant(rng, size=3, fills=[500, 2000, 5000, 20_000])
    return rng.sample(lines, len(lines))


kinds = KINDS_OF_MESSAGE - {"fittings need", "crotch"} | KINDS_FOR_OPEN_ROUTES
check_random_plants(plant_with_ties, kinds, open_share=0.7, plants=25)
