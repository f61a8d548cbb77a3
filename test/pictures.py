#!/usr/bin/env python3
"""Measures the physics in the pictures and the sheet that the built program saves, knowing only the leap's file."""
import cmath
import csv
import fractions
import math
import re

from helpers.leaps import DIVER, FOX, limber, on_frames, springy, varied
from helpers.program import PICTURES, SVG, numbers, run, saved_picture, saved_text

PAUSE_BEFORE, PAUSE_AFTER = 0.5, 1.0
BOARD = "#7d8b96"


def transform_at(element, fraction):
    """Returns the element's transform, as a viewer would fill it in between key frames."""
    animation = element.find(SVG + "animateTransform")
    if animation is None:
        steps = re.findall(r"(\w+)\((.*?)\)", element.get("transform", ""))
        return [(kind, numbers(values)) for kind, values in steps]
    times = numbers(animation.get("keyTimes"))
    values = animation.get("values").split(";")
    assert len(times) == len(values) and times == sorted(times)
    assert times[0] == 0 and times[-1] == 1
    after = next(i for i, time in enumerate(times) if time > fraction)
    share = (fraction - times[after - 1]) / (times[after] - times[after - 1])
    ends = zip(numbers(values[after - 1]), numbers(values[after]))
    return [(animation.get("type"), [a + (b - a) * share for a, b in ends])]


def drawn_limbs(element, fraction, place=0j, angle=0.0):
    """Yields each limb's base and unwrapped angle. A point is x + yi in pixels, with y down."""
    for kind, values in transform_at(element, fraction):
        if kind == "translate":
            place += complex(*values) * cmath.rect(1, math.radians(angle))
        else:
            angle += values[0]
    if element.tag == SVG + "path":
        yield place, angle
    for child in element:
        yield from drawn_limbs(child, fraction, place, angle)


class Drawn:
    """One pose of the figure in a picture."""

    def __init__(self, leap, group, fraction=0.0):
        self.limbs = sorted(leap["limbs"], key=lambda limb: limb.get("layer", 0))
        self.trunk = leap["limbs"][0]["name"]
        names = [limb["name"] for limb in self.limbs]
        self.placed = dict(zip(names, drawn_limbs(group, fraction), strict=True))

        # The longest limb's outline gives the scale most exactly. Its sides end level with its tip.
        paths = [numbers(path.get("d")) for path in group.iter(SVG + "path")]
        limb, path = max(zip(self.limbs, paths), key=lambda pair: pair[0]["length"])
        taper = (limb["widths"][0] - limb["widths"][1]) / 2 / limb["length"]
        self.scale = -path[3] / (limb["length"] + taper * limb["widths"][1] / 2)

    def point(self, limb, along):
        base, angle = self.placed[limb["name"]]
        return base / self.scale - 1j * cmath.rect(along * limb["length"], math.radians(angle))

    def weights(self):
        shares = [(0, 1 / 6), (0.5, 2 / 3), (1, 1 / 6)]
        return [(self.point(l, at), l["mass"] * share) for l in self.limbs for at, share in shares]

    def center(self):
        return sum(p * mass for p, mass in self.weights()) / sum(l["mass"] for l in self.limbs)

    def lowest(self):
        return max(self.point(l, end).imag + l["widths"][end] / 2 for l in self.limbs for end in (0, 1))

    def span(self):
        """Returns the outline's longest dimension, in pixels."""
        ends = [(self.point(l, end), l["widths"][end] / 2) for l in self.limbs for end in (0, 1)]
        return self.scale * max(abs(p - q) + r + s for p, r in ends for q, s in ends)

    def foot(self, ahead):
        """Returns the x of the lowest point, or of the foremost if several are level."""
        ends = [self.point(l, end) + 0.5j * l["widths"][end] for l in self.limbs for end in (0, 1)]
        return ahead * max(ahead * end.real for end in ends if end.imag > self.lowest() - 0.001)

    def gap(self, board):
        """Returns how far the outline is from a board, given as its x, y and width in pixels."""
        left, y, width = (number / self.scale for number in board)
        disks = [
            (self.point(l, i / 100), (l["widths"][0] * (100 - i) + l["widths"][1] * i) / 200)
            for l in self.limbs for i in range(101)
        ]
        return min(abs(p - complex(min(max(p.real, left), left + width), y)) - radius for p, radius in disks)

    def joints(self):
        return [limb for limb in self.limbs if "parent" in limb]

    def bend(self, limb):
        return self.placed[limb["name"]][1] - self.placed[limb["parent"]][1] - limb.get("rest", 0)

    def is_in_pose(self, bends):
        return all(abs(self.bend(limb) - bends.get(limb["name"], 0)) < 0.011 for limb in self.joints())

    def check_joints(self):
        by_name = {limb["name"]: limb for limb in self.limbs}
        for limb in self.joints():
            low, high = limb.get("limits", (0, 0))
            assert low - 0.011 <= self.bend(limb) <= high + 0.011, limb
            socket = self.point(by_name[limb["parent"]], limb.get("along", 1))
            assert abs(self.point(limb, 0) - socket) < 0.002, limb


def change_seconds(leap):
    """Returns how long each change takes, which on frames is a whole number of them."""
    if "frame_rate" not in leap:
        return [change["seconds"] for change in leap["changes"]]
    rate, written = leap["frame_rate"], (fractions.Fraction(str(change["seconds"])) for change in leap["changes"])
    return [max((2 * seconds * rate + 1) // 2, 1) / rate for seconds in written]


def hold_seconds(leap):
    return [entry.get("hold", 0) / leap.get("frame_rate", 1) for entry in [leap["takeoff"], *leap["changes"]]]


def told_spin(leap, report):
    """Returns the spin that she's told the figure has, which has to be within her leeway."""
    spin, note = leap["takeoff"]["spin"], re.search(r"The spin was made (\d+)°/s (slower|faster)\.", report)
    if note is None:
        return spin
    assert 0 < int(note[1]) <= leap["takeoff"]["spin_leeway"]
    return spin + math.copysign(int(note[1]), spin if note[2] == "faster" else -spin)


def eased(share):
    u = min(max(share, 0), 1)
    return u * u * (3 - 2 * u)


class Timing:
    """The times that the command printed, which are rounded to a millisecond."""

    def __init__(self, leap, report):
        events = [(float(time), event) for time, event in re.findall(r"(\S+) s  (?:frame \S+: )?([^,\n]+)", report)]
        names = [leap["takeoff"]["pose"]] + [change["pose"] for change in leap["changes"]]
        planned = [f"{verb} {name}" for name in names for verb in ("change to", "hold")][1:]
        self.hits_board = "This is the closest attempt, and it hits the board.\n" in report
        ending = "hit the board" if self.hits_board else "land"
        assert [event for _, event in events] == planned[: len(events) - 1] + [ending]
        holds = [end - start for (start, _), (end, _) in zip(events[::2], events[1::2])]
        self.is_complete = len(events) - 1 == len(planned) and holds[-1] >= hold_seconds(leap)[-1]
        assert all(held > least - 0.0011 for held, least in zip(holds[:-1], hold_seconds(leap)))
        self.landing = events[-1][0]
        self.poses = [leap["poses"][name] for name in names]
        starts = [time for time, _ in events[1:-1:2]]
        overshoots = [change.get("overshoot", 0) for change in leap["changes"]]
        self.changes = list(zip(starts, change_seconds(leap), overshoots))

    def bend(self, limb, time):
        bends, (low, high) = [pose.get(limb["name"], 0) for pose in self.poses], limb.get("limits", (0, 0))
        bend = bends[0]
        for (start, seconds, overshoot), before, after in zip(self.changes, bends, bends[1:]):
            u = (time - start) / seconds
            if overshoot == 0:
                bend += (after - before) * eased(u)
            else:
                peak = min(max(before + (after - before) * (1 + overshoot / 100), low), high)
                bend += (peak - before) * eased(u * 4 / 3) + (after - peak) * eased(u * 4 - 3)
        return bend

    def check_pose(self, pose, time):
        for limb in pose.joints():
            near = [self.bend(limb, time + slip) for slip in (-0.0005, 0, 0.0005)]
            assert min(near) - 0.1 <= pose.bend(limb) <= max(near) + 0.1, (time, limb)


def momentum(early, middle, late, seconds):
    """A chord cuts a fast limb's corner. Two half chords have a quarter of that error, which lets it be taken out."""
    halves = chord_momentum(early, middle, seconds) + chord_momentum(middle, late, seconds)
    return (4 * halves - chord_momentum(early, late, seconds)) / 3


def chord_momentum(early, late, seconds):
    """Adds up each weight's inertia times its rate about the center of mass."""
    total, centers = 0.0, (early.center(), late.center())
    for (before, mass), (after, _) in zip(early.weights(), late.weights()):
        total += mass * ((before - centers[0]).conjugate() * (after - centers[1])).imag
    return math.degrees(total) / seconds


def check_board(takeoff, picture, poses, surface, is_hit):
    boards = [[float(r.get(key)) for key in ("x", "y", "width")] for r in picture.iter(SVG + "rect") if r.get("fill") == BOARD]
    if not (takeoff.get("board", True) and takeoff.get("height", 0) > 0):
        assert not boards and not is_hit
        return
    ahead, scale = -1 if takeoff["forward"] < 0 else 1, poses[0].scale
    x, y, width = boards[0]
    end, back = (x + width, x) if ahead > 0 else (x, x + width)
    assert abs(end / scale - poses[0].foot(ahead)) < 0.002 and not 0 < back < float(picture.get("width"))
    assert abs((surface - y) / scale - takeoff["height"]) < 0.005
    assert all(board[1] == y and pose.gap(board) > -0.005 for board in boards for pose in poses)
    assert not is_hit or abs(poses[-1].gap(boards[-1])) < 0.002


def check_flight(leap, picture, poses, seconds, report):
    """Checks poses that are at equal steps of time, from the takeoff to the landing."""
    takeoff, landing = leap["takeoff"], leap["landing"]
    timing = Timing(leap, report)
    assert abs(seconds - timing.landing) < 0.00051
    for i, pose in enumerate(poses):
        time = seconds * i / (len(poses) - 1)
        rise = poses[0].center().imag - pose.center().imag
        assert abs(rise - (takeoff["up"] * time - 4.905 * time**2)) < 0.005, (time, rise)
        pose.check_joints()
        timing.check_pose(pose, time)

    surface = next(float(r.get("y")) for r in picture.iter(SVG + "rect") if r.get("y"))
    heights = [surface / pose.scale - pose.lowest() for pose in poses]
    assert abs(heights[0] - takeoff.get("height", 0)) < 0.005
    assert (timing.hits_board or abs(heights[-1]) < 0.005) and min(heights) > -0.005
    check_board(takeoff, picture, poses, surface, timing.hits_board)

    first, last = (pose.placed[pose.trunk][1] for pose in (poses[0], poses[-1]))
    sign = math.copysign(1, takeoff["spin"])
    caption = "".join(picture.itertext())
    stated = re.search(r"(\d+) of (\d+) half.* error (\S+)° \(tolerance (\S+)°", caption)
    made, wanted, error, tolerance = map(float, stated.groups())
    assert (wanted, tolerance) == (landing["half_turns"], landing["tolerance"])
    assert round(first, 2) == takeoff["angle"] and made == round(sign * (last - first) / 180)
    assert abs(math.remainder(last - sign * error - landing["angle"], 360)) < 0.011
    assert round((sign * (last - first) - error) / 180) == wanted, "the error mustn't wrap"

    is_in_last_pose = timing.is_complete and poses[-1].is_in_pose(timing.poses[-1])
    is_good = is_in_last_pose and not timing.hits_board and made == wanted and abs(error) <= tolerance
    assert ("ACCEPTED" in caption, "MISS" in caption) == (is_good, not is_good)
    reached, changes = ("reached and held", "changes and holds") if any(hold_seconds(leap)) else ("reached", "changes")
    assert (f"before it has {reached} its last pose" in caption) == (not is_in_last_pose and not timing.hits_board)
    needed = f"last pose. The {changes} need {sum(change_seconds(leap) + hold_seconds(leap)):.3f} s."
    assert (needed in caption) == ("The changes" in caption) == ("its last pose" in caption)
    assert all(line in caption for line in report.splitlines()[:4])
    return is_good


def check_sheet(leap, report, seconds, surface, drawn_at):
    """Poses the figure from each row, and expects every limb to be where the animation has it."""
    header, *rows = csv.reader(saved_text("frames.csv").splitlines())
    rate, limbs = leap["frame_rate"], {limb["name"]: limb for limb in leap["limbs"]}
    assert header == ["frame", "seconds", "x", "y", "angle", *list(limbs)[1:], "verdict"]
    times = [frame / rate for frame in range(math.ceil(seconds * rate))]
    assert [row[0] for row in rows] == [str(i + 1) for i in range(len(times))] + re.findall(r"frame (\S+):", report)[-1:]

    start = drawn_at(0)
    origin = complex(start.center().real, surface / start.scale)
    for time, (_, stated, x, y, angle, *bends, verdict) in zip(times + [seconds], rows, strict=True):
        assert abs(float(stated) - time) < 0.00051 and f"\n{verdict}: " in report
        drawn, bends = drawn_at(time), iter(bends)
        placed = {drawn.trunk: (origin + complex(float(x), -float(y)), float(angle))}
        for limb in leap["limbs"][1:]:
            base, turn = placed[limb["parent"]]
            along = limb.get("along", 1) * limbs[limb["parent"]]["length"]
            socket = base - 1j * cmath.rect(along, math.radians(turn))
            placed[limb["name"]] = (socket, turn + limb.get("rest", 0) + float(next(bends)))
        for name, (base, turn) in placed.items():
            assert abs(base - drawn.point(limbs[name], 0)) < 0.002, (time, name)
            assert abs(turn - drawn.placed[name][1]) < 0.04, (time, name)


def check(leap, outcome, slow=1):
    """`outcome` is some words that the report has to have."""
    result = run(leap, slow)
    report = result.report
    assert outcome in report, report

    animation = saved_picture("animation")
    figure = next(g for g in animation.findall(SVG + "g") if g.find(f"{SVG}g//{SVG}path") is not None)
    loop = numbers(figure.find(SVG + "animateTransform").get("dur"))[0]
    playing, steps = loop - PAUSE_BEFORE - PAUSE_AFTER, 149
    seconds = playing / slow
    poses = [Drawn(leap, figure, (PAUSE_BEFORE + playing * i / steps) / loop) for i in range(steps + 1)]
    is_good = check_flight(leap, animation, poses, seconds, report)
    assert result.exit_code == (0 if is_good else 1)

    if "frame_rate" in leap:
        surface = next(float(r.get("y")) for r in animation.iter(SVG + "rect") if r.get("y"))
        check_sheet(leap, report, seconds, surface, lambda time: Drawn(leap, figure, (PAUSE_BEFORE + time * slow) / loop))

    # The momentum is within 2%, or if there's none, within that of a spin of 2° a second.
    inertia = sum(mass * abs(p - poses[0].center()) ** 2 for p, mass in poses[0].weights())
    spin = told_spin(leap, report)
    for i in range(steps):
        travel = (poses[i].center() - poses[0].center()).real
        assert abs(travel - leap["takeoff"]["forward"] * seconds * i / steps) < 0.005
        middle = Drawn(leap, figure, (PAUSE_BEFORE + playing * (i + 0.5) / steps) / loop)
        measured = momentum(poses[i], middle, poses[i + 1], seconds / steps) / inertia
        assert abs(measured - spin) < (0.02 * abs(spin) or 2), (i, measured)

    strip = saved_picture("strip")
    groups = strip.findall(SVG + "g[@class='pose']")
    assert check_flight(leap, strip, [Drawn(leap, group) for group in groups], seconds, report) == is_good


check(DIVER, "ACCEPTED")
check(FOX, "ACCEPTED")
check(varied(DIVER, forward=0, board=False), "ACCEPTED")

backward = varied(DIVER, forward=-1.0, angle=-12, spin=-185)
check(backward, "ACCEPTED")
check(varied(backward, landing={"half_turns": 7}), "doesn't turn far enough")
check(varied(DIVER, landing={"half_turns": 1}), "turns too far")

# A reverse dive clears the board if it can. Others hit it, even before their last pose.
reverse = varied(DIVER, angle=-5, spin=-190, landing={"angle": -172})
check(reverse, "ACCEPTED")
check(varied(reverse, forward=0.5), "hit the board")
check(varied(DIVER, forward=-0.1), "hit the board")
check(varied(DIVER, forward=0), "hit the board")
check(varied(DIVER, [("tuck", 2)], forward=0, up=2), "hit the board")

# Slower and faster than life.
check(FOX, "ACCEPTED", slow=4)
check(DIVER, "ACCEPTED", slow=0.25)

# No changes, one change, and four that keep the fox's limbs just off the ground.
check(varied(DIVER, changes=[], spin=110, landing={"half_turns": 1}), "ACCEPTED")
check(varied(DIVER, changes=[]), "doesn't turn far enough")
check(varied(DIVER, changes=[("tuck", 0.3)]), "ACCEPTED")
scramble = [("gather", 0.05), ("strike", 0.15), ("gather", 0.05), ("gather", 0.15)]
check(varied(FOX, scramble, {"half_turns": 7, "angle": 115}, up=2.6, angle=-20, spin=260), "turned 251.")

# No spin, with changes and without.
check(varied(DIVER, spin=0, landing={"half_turns": 0, "angle": 15, "tolerance": 30}), "ACCEPTED")
check(varied(DIVER, spin=0), "doesn't turn far enough")
check(varied(DIVER, changes=[], spin=0, landing={"half_turns": 0, "angle": 15}), "error 0.00°")

# The half turns and the angle are right, but she's still opening when she lands.
sluggish = varied(DIVER, [("tuck", 0.25), ("entry", 2)], {"half_turns": 4, "angle": -17.49})
check(sluggish, "MISS: 4 of 4 half turns, landing error 0.00°")

# The fox lands before even its first change is over.
check(varied(FOX, [("gather", 0.5), ("strike", 0.5)], up=1, spin=400), "before it has reached its last pose")

# On frames, with a sheet: slow rates and fast, either spin, a hit, and a hold that's cut short.
check(on_frames(DIVER, 24), "turns too far")
check(on_frames(varied(DIVER, spin_leeway=10), 24, 5, 0, 3), "2°/s slower", slow=4)
check(on_frames(varied(backward, landing={"half_turns": 7}, spin_leeway=30), 25, 3, 0, 2), "°/s faster")
check(on_frames(FOX, 240, 10, 10, 10), "ACCEPTED")
check(on_frames(varied(FOX, scramble), 30, 1, 1, 1, 1, 1), "frame 1: hold")
check(on_frames(varied(DIVER, forward=0), 12), "hit the board")
check(on_frames(DIVER, 24, 2, 2, 30), "reached and held")

# With a leeway and no frames.
check(varied(DIVER, changes=[], spin=80, spin_leeway=40, landing={"half_turns": 1}), "°/s faster")

# Overshoots within the joints' limits, and ones that they cut short, with frames and without.
check(springy(DIVER, 6, 0), "ACCEPTED")
check(springy(DIVER, 50, 50), "ACCEPTED")
check(springy(FOX, 20, 30), "ACCEPTED", slow=4)
check(springy(on_frames(varied(DIVER, spin_leeway=20), 24, 2, 0, 4), 6, 0), "1°/s faster")
check(springy(on_frames(varied(backward, spin_leeway=20), 25, 3, 2, 2), 30, 15), "ACCEPTED")

# Her limits are out of the way, so every joint swings in full.
check(springy(limber(DIVER), 50, 50), "ACCEPTED")

# She hits the board, or lands before she has settled.
check(springy(varied(DIVER, forward=0), 25, 25), "hit the board")
check(springy(varied(DIVER, [("tuck", 1.6)], {"half_turns": 7}), 40), "before it has reached its last pose")


def mark_spans(picture):
    return {2 * float(mark.get("r")) + float(mark.get("stroke-width")) for mark in picture.iter(SVG + "circle")}


def pose_span(leap, name):
    """Returns the longest dimension of one of the file's poses, in meters."""
    limbs, placed, ends = {limb["name"]: limb for limb in leap["limbs"]}, {}, []
    for limb in leap["limbs"]:
        base, turn = 0j, 0.0
        if "parent" in limb:
            base, turn = placed[limb["parent"]]
            base += cmath.rect(limb.get("along", 1) * limbs[limb["parent"]]["length"], turn)
            turn += math.radians(limb.get("rest", 0) + leap["poses"][name].get(limb["name"], 0))
        placed[limb["name"]] = (base, turn)
        ends += [(base + cmath.rect(end * limb["length"], turn), limb["widths"][end] / 2) for end in (0, 1)]
    return max(abs(p - q) + r + s for p, r in ends for q, s in ends)


def check_marks(leap):
    """Expects each mark to be a quarter of the most compact pose, named or drawn, up to its usual 7.5 pixels."""
    run(leap)
    animation, strip = map(saved_picture, PICTURES)
    figure = next(g for g in animation.findall(SVG + "g") if g.find(f"{SVG}g//{SVG}path") is not None)
    keys = numbers(figure.find(SVG + "animateTransform").get("keyTimes"))[:-1]
    for picture, poses in [
        (animation, [Drawn(leap, figure, key) for key in keys]),
        (strip, [Drawn(leap, group) for group in strip.findall(SVG + "g[@class='pose']")]),
    ]:
        named = [pose_span(leap, entry["pose"]) * poses[0].scale for entry in [leap["takeoff"], *leap["changes"]]]
        quarter = min(named + [pose.span() for pose in poses]) / 4
        [span] = mark_spans(picture)

        # What's measured here was written to a hundredth of a pixel.
        assert span == 7.5 if quarter > 7.51 else quarter - 0.07 < span <= min(quarter + 0.01, 7.5), (span, quarter)


# From 27 m, the marks for the center of mass leave her tuck in sight.
high = varied(DIVER, height=27, landing={"half_turns": 7})
assert run(high).exit_code == 0
strip = saved_picture("strip")
assert max(mark_spans(strip)) <= min(Drawn(high, group).span() for group in strip.findall(SVG + "g[@class='pose']")) / 4

# So they do at any scale, in an overshoot, with no changes, and if she never gets to her tuck.
for height in (0, 3, 10, 12, 14, 16, 27, 100, 1000):
    for leap in (DIVER, FOX, springy(limber(DIVER), 50, 50), varied(DIVER, changes=[])):
        check_marks(varied(leap, height=height))
check_marks(varied(DIVER, forward=60))
check_marks(varied(DIVER, height=27, up=0))
