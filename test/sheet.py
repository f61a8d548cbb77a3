#!/usr/bin/env python3
"""Compares the sheet that the built program saves with its animation."""
import cmath
import csv
import math
import re

from helpers.cases import CASES
from helpers.program import run, saved_text
from helpers.viewer import Animation, surface_y


def check_sheet(leap, slow):
    """Poses the figure from each row, and expects every limb to be where the animation has it."""
    report = run(leap, slow).report
    animation = Animation(leap, slow)
    seconds = animation.seconds
    header, *rows = csv.reader(saved_text("frames.csv").splitlines())
    rate, limbs = leap["frame_rate"], {limb["name"]: limb for limb in leap["limbs"]}
    assert header == ["frame", "seconds", "x", "y", "angle", *list(limbs)[1:], "verdict"]
    times = [frame / rate for frame in range(math.ceil(seconds * rate))]
    assert [row[0] for row in rows] == [str(i + 1) for i in range(len(times))] + re.findall(r"frame (\S+):", report)[-1:]

    start = animation.pose_at(0)
    origin = complex(start.center().real, surface_y(animation.picture) / start.scale)
    for time, (_, stated, x, y, angle, *bends, verdict) in zip(times + [seconds], rows, strict=True):
        assert abs(float(stated) - time) < 0.00051 and f"\n{verdict}: " in report
        drawn, bends = animation.pose_at(time), iter(bends)
        placed = {drawn.trunk: (origin + complex(float(x), -float(y)), float(angle))}
        for limb in leap["limbs"][1:]:
            base, turn = placed[limb["parent"]]
            along = limb.get("along", 1) * limbs[limb["parent"]]["length"]
            socket = base - 1j * cmath.rect(along, math.radians(turn))
            placed[limb["name"]] = (socket, turn + limb.get("rest", 0) + float(next(bends)))
        for name, (base, turn) in placed.items():
            assert abs(base - drawn.point(limbs[name], 0)) < 0.002, (time, name)
            assert abs(turn - drawn.placed[name][1]) < 0.04, (time, name)


for case in CASES:
    if "frame_rate" in case.leap:
        check_sheet(case.leap, case.slow)
