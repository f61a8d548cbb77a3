#!/usr/bin/env python3
"""Measures the marks for the center of mass in the pictures that the built program saves."""
import cmath
import math

from helpers.leaps import DIVER, FOX, limber, springy, varied
from helpers.program import SVG, run
from helpers.viewer import Animation, Strip


def mark_spans(picture):
    return {2 * float(mark.get("r")) + float(mark.get("stroke-width")) for mark in picture.iter(SVG + "circle")}


def pose_span(leap, name):
    """Returns the longest dimension of one of the file's poses, in meters."""
    limbs, placed, ends = {limb["name"]: limb for limb in leap["limbs"]}, {}, []
    for limb in leap["limbs"]:
        base, turn = 0j, 0.0
        if "parent" in limb:
            base, turn = placed[limb["parent"]]
            base += cmath.rect(limb.get("along", 1) * limbs[limb["parent"]]["length"], turn)
            turn += math.radians(limb.get("rest", 0) + leap["poses"][name].get(limb["name"], 0))
        placed[limb["name"]] = (base, turn)
        ends += [(base + cmath.rect(end * limb["length"], turn), limb["widths"][end] / 2) for end in (0, 1)]
    return max(abs(p - q) + r + s for p, r in ends for q, s in ends)


def check_marks(leap):
    """Expects each mark to be a quarter of the most compact pose, named or drawn, up to its usual 7.5 pixels."""
    run(leap)
    animation, strip = Animation(leap), Strip(leap)
    for picture, poses in [(animation.picture, animation.key_poses()), (strip.picture, strip.poses)]:
        named = [pose_span(leap, entry["pose"]) * poses[0].scale for entry in [leap["takeoff"], *leap["changes"]]]
        quarter = min(named + [pose.span() for pose in poses]) / 4
        [span] = mark_spans(picture)

        # What's measured here was written to a hundredth of a pixel.
        assert span == 7.5 if quarter > 7.51 else quarter - 0.07 < span <= min(quarter + 0.01, 7.5), (span, quarter)


# From 27 m, the marks for the center of mass leave her tuck in sight.
high = varied(DIVER, height=27, landing={"half_turns": 7})
assert run(high).exit_code == 0
strip = Strip(high)
assert max(mark_spans(strip.picture)) <= min(pose.span() for pose in strip.poses) / 4

# The marks have the right size at any scale, in an overshoot, with no changes, and if she never gets to her tuck.
for height in (0, 3, 10, 12, 14, 16, 27, 100, 1000):
    for leap in (DIVER, FOX, springy(limber(DIVER), 50, 50), varied(DIVER, changes=[])):
        check_marks(varied(leap, height=height))
check_marks(varied(DIVER, forward=60))
check_marks(varied(DIVER, height=27, up=0))
