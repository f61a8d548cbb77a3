#!/usr/bin/env python3
"""Runs the built program on a very large figure, and on numbers at the ends of their ranges."""
from helpers.snakes import check, leap, snake

check(leap(snake(200, 0.01, 0.1, 0.2, 20), 21, height=100, up=10, forward=2, spin=400), 0)
check(leap(snake(200, 0.01, 0.1, 0.05, 20), 101, height=0, up=8, spin=400), 1)
check(leap(snake(2, 0.001, 0.0001, 0.1, 2), 4001, height=1000, up=100, forward=100, spin=10_000), 0)
check(leap(snake(3, 100, 1_000_000, 60, 2), 10_000, height=1000, up=100, spin=-9000, board=False), 1)
check(leap(snake(2, 1, 1, 0.2, 2), 1, height=0, up=-100, spin=0), 1)
