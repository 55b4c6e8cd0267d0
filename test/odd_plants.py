#!/usr/bin/env python3
"""Runs model.py's comparison on plants that aren't square."""
from model import KINDS_OF_MESSAGE, check_random_plants
from support.generators import forked_plant, odd_plant

check_random_plants(odd_plant, KINDS_OF_MESSAGE)
check_random_plants(forked_plant, KINDS_OF_MESSAGE)
