#!/usr/bin/env python3
"""Runs test/all_chosen.py's test on a million sheep, with 50,000 ewes and 6,000 rams.

It takes two minutes and 3 GB. Run it in an empty folder, with the built program's path in PROGRAM.
"""
import os
import sys

sys.path.insert(0, os.path.join(os.path.dirname(os.path.abspath(__file__)), "..", "test"))
from all_chosen import choose_in_turn, test_capacity_hardly_changes_the_time

test_capacity_hardly_changes_the_time(choose_in_turn(25_000, 40, 6000), limit=1, capacities=(10, 8))
