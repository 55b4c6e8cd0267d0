#!/usr/bin/env python3
"""Compares the program with the model on plants that aren't square."""
from support.comparison import KINDS_OF_MESSAGE, check_random_plants
from support.generators import forked_plant, odd_plant

check_random_plants(odd_plant, KINDS_OF_MESSAGE)
check_random_plants(forked_plant, KINDS_OF_MESSAGE)
