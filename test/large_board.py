#!/usr/bin/env python3
"""Runs the built program on very large figures that come straight back down to the board."""
from helpers.snakes import check, leap, snake

# This one can curl around the board's end as it falls past.
check(leap(snake(200, 0.01, 0.1, 0.2, 20), 21, height=100, up=10, spin=400), 0)
check(leap(snake(3, 100, 1_000_000, 60, 2), 10_000, height=1000, up=100, spin=-9000), 1)
