#!/usr/bin/env python3
"""Runs the built program on frames, with the frame rate, the holds and the leeway at the ends of their ranges."""
import resource

from helpers.leaps import DIVER, on_frames, varied
from helpers.program import saved_text
from helpers.snakes import check, leap, snake


def check_frames(request, rate, exit_code):
    check(on_frames(request, rate), exit_code)
    *_, last_whole, end = rows = saved_text("frames.csv").splitlines()
    assert int(last_whole.split(",")[0]) == len(rows) - 2 and 0 <= float(end.split(",")[0]) - (len(rows) - 2) <= 1
    assert not any("NaN" in row or "Infinity" in row for row in rows)


# A miss has to try all 201 spins. This counts the time on all cores, which a busy machine doesn't add to.
check_frames(varied(DIVER, spin_leeway=100, landing={"half_turns": 11}), 24, 1)
assert resource.getrusage(resource.RUSAGE_CHILDREN).ru_utime < 4

check_frames(leap(snake(200, 0.01, 0.1, 0.2, 20), 21, height=100, up=10, forward=2, spin=400, spin_leeway=100), 240, 0)
check_frames(leap(snake(2, 0.001, 0.0001, 0.1, 2), 4001, height=1000, up=100, forward=100, spin=10_000), 240, 0)
check_frames(leap(snake(3, 100, 1_000_000, 60, 2), 10_000, height=1000, up=100, spin=-9000, hold=10_000), 1, 1)
check_frames(leap(snake(2, 1, 1, 0.2, 2), 1, height=0, up=-100, spin=101, spin_leeway=100), 240, 1)

# These misses have far more timings than the search can get through: in the open, and at the board.
check_frames(leap(snake(200, 0.01, 0.1, 0.2, 20), 201, height=100, up=10, forward=2, spin=400), 240, 1)
check_frames(varied(DIVER, [("tuck", 0.15), ("entry", 0.15)] * 3, height=27, forward=0), 240, 1)
