#!/usr/bin/env python3
"""Measures the physics in the pictures that the built program saves, knowing only the leap's file."""
import math
import re

from helpers.cases import CASES
from helpers.program import SVG, run
from helpers.timing import Timing, change_seconds, hold_seconds, told_spin
from helpers.viewer import Animation, Strip, surface_y

BOARD = "#7d8b96"
STEPS = 149


def momentum(early, middle, late, seconds):
    """A chord cuts a fast limb's corner. Two half chords have a quarter of that error, which lets it be taken out."""
    halves = chord_momentum(early, middle, seconds) + chord_momentum(middle, late, seconds)
    return (4 * halves - chord_momentum(early, late, seconds)) / 3


def chord_momentum(early, late, seconds):
    """Adds up each weight's inertia times its rate about the center of mass."""
    total, centers = 0.0, (early.center(), late.center())
    for (before, mass), (after, _) in zip(early.weights(), late.weights()):
        total += mass * ((before - centers[0]).conjugate() * (after - centers[1])).imag
    return math.degrees(total) / seconds


def check_board(takeoff, picture, poses, surface, is_hit):
    boards = [[float(r.get(key)) for key in ("x", "y", "width")] for r in picture.iter(SVG + "rect") if r.get("fill") == BOARD]
    if not (takeoff.get("board", True) and takeoff.get("height", 0) > 0):
        assert not boards and not is_hit
        return
    ahead, scale = -1 if takeoff["forward"] < 0 else 1, poses[0].scale
    x, y, width = boards[0]
    end, back = (x + width, x) if ahead > 0 else (x, x + width)
    assert abs(end / scale - poses[0].foot(ahead)) < 0.002 and not 0 < back < float(picture.get("width"))
    assert abs((surface - y) / scale - takeoff["height"]) < 0.005
    assert all(board[1] == y and pose.gap(board) > -0.005 for board in boards for pose in poses)
    assert not is_hit or abs(poses[-1].gap(boards[-1])) < 0.002


def check_flight(leap, picture, poses, seconds, report):
    """Checks poses that are at equal steps of time, from the takeoff to the landing."""
    takeoff, landing = leap["takeoff"], leap["landing"]
    timing = Timing(leap, report)
    assert abs(seconds - timing.landing) < 0.00051
    for i, pose in enumerate(poses):
        time = seconds * i / (len(poses) - 1)
        rise = poses[0].center().imag - pose.center().imag
        assert abs(rise - (takeoff["up"] * time - 4.905 * time**2)) < 0.005, (time, rise)
        pose.check_joints()
        timing.check_pose(pose, time)

    surface = surface_y(picture)
    heights = [surface / pose.scale - pose.lowest() for pose in poses]
    assert abs(heights[0] - takeoff.get("height", 0)) < 0.005
    assert (timing.hits_board or abs(heights[-1]) < 0.005) and min(heights) > -0.005
    check_board(takeoff, picture, poses, surface, timing.hits_board)

    first, last = (pose.placed[pose.trunk][1] for pose in (poses[0], poses[-1]))
    sign = math.copysign(1, takeoff["spin"])
    caption = "".join(picture.itertext())
    stated = re.search(r"(\d+) of (\d+) half.* error (\S+)° \(tolerance (\S+)°", caption)
    made, wanted, error, tolerance = map(float, stated.groups())
    assert (wanted, tolerance) == (landing["half_turns"], landing["tolerance"])
    assert round(first, 2) == takeoff["angle"] and made == round(sign * (last - first) / 180)
    assert abs(math.remainder(last - sign * error - landing["angle"], 360)) < 0.011
    assert round((sign * (last - first) - error) / 180) == wanted, "the error mustn't wrap"

    is_in_last_pose = timing.is_complete and poses[-1].is_in_pose(timing.poses[-1])
    is_good = is_in_last_pose and not timing.hits_board and made == wanted and abs(error) <= tolerance
    assert ("ACCEPTED" in caption, "MISS" in caption) == (is_good, not is_good)
    reached, changes = ("reached and held", "changes and holds") if any(hold_seconds(leap)) else ("reached", "changes")
    assert (f"before it has {reached} its last pose" in caption) == (not is_in_last_pose and not timing.hits_board)
    needed = f"last pose. The {changes} need {sum(change_seconds(leap) + hold_seconds(leap)):.3f} s."
    assert (needed in caption) == ("The changes" in caption) == ("its last pose" in caption)
    assert all(line in caption for line in report.splitlines()[:4])
    return is_good


def check_motion(leap, animation, poses, report):
    """Checks the forward travel and the momentum, which only the animation shows truly."""
    seconds, steps, spin = animation.seconds, len(poses) - 1, told_spin(leap, report)
    inertia = sum(mass * abs(p - poses[0].center()) ** 2 for p, mass in poses[0].weights())
    for i in range(steps):
        travel = (poses[i].center() - poses[0].center()).real
        assert abs(travel - leap["takeoff"]["forward"] * seconds * i / steps) < 0.005

        # The momentum is within 2%, or if there's none, within that of a spin of 2° a second.
        middle = animation.pose_at(seconds * (i + 0.5) / steps)
        measured = momentum(poses[i], middle, poses[i + 1], seconds / steps) / inertia
        assert abs(measured - spin) < (0.02 * abs(spin) or 2), (i, measured)


def check(case):
    leap, result = case.leap, run(case.leap, case.slow)
    assert case.outcome in result.report, result.report

    animation, strip = Animation(leap, case.slow), Strip(leap)
    poses = [animation.pose_at(animation.seconds * i / STEPS) for i in range(STEPS + 1)]
    is_good = check_flight(leap, animation.picture, poses, animation.seconds, result.report)
    assert result.exit_code == (0 if is_good else 1)
    check_motion(leap, animation, poses, result.report)
    assert check_flight(leap, strip.picture, strip.poses, animation.seconds, result.report) == is_good


for case in CASES:
    check(case)
