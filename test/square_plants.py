#!/usr/bin/env python3
"""Compares the program with the model on plants whose trays all meet at right angles."""
from support.comparison import KINDS_OF_MESSAGE, check_random_plants
from support.generators import square_plant

kinds = KINDS_OF_MESSAGE - {"fittings need", "crotch"}
check_random_plants(lambda rng: square_plant(rng, size=2, fills=[500, 2000, 5000]), kinds)
