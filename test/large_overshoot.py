#!/usr/bin/env python3
"""Runs the built program with the largest overshoot, on a very large figure and at the ends of the ranges."""
from helpers.leaps import springy
from helpers.snakes import check, leap, snake

longest = leap(springy(snake(200, 0.01, 0.1, 0.2, 20), 50), 23, height=100, up=10, forward=2, spin=400)
check(longest, 0)
check(longest | {"frame_rate": 240}, 0)
check(leap(springy(snake(2, 0.001, 0.0001, 0.1, 2), 50), 2001, height=1000, up=100, forward=100, spin=5000), 0)
check(leap(springy(snake(3, 100, 1_000_000, 60, 2), 50), 10_000, height=1000, up=100, spin=-4000, board=False), 1)
