#!/usr/bin/env python3
"""Compares the program with the model on open routes, in plants that aren't square."""
from support.comparison import KINDS_FOR_OPEN_ROUTES, KINDS_OF_MESSAGE, check_random_plants
from support.generators import forked_plant, odd_plant

for make_trays in odd_plant, forked_plant:
    check_random_plants(make_trays, KINDS_OF_MESSAGE | KINDS_FOR_OPEN_ROUTES, open_share=0.7, plants=40)
