#!/usr/bin/env python3
"""Measures the physics in the pictures that the built program saves, knowing only the leap's file."""
import cmath
import json
import math
import os
import pathlib
import re
import subprocess
import xml.etree.ElementTree as xml

EXAMPLES = pathlib.Path(__file__).resolve().parent.parent / "examples"
SVG = "{http://www.w3.org/2000/svg}"
PAUSE_BEFORE, PAUSE_AFTER = 0.5, 1.0


def numbers(text):
    return [float(number) for number in re.findall(r"-?\d+\.?\d*", text)]


def transform_at(element, fraction):
    """Returns the element's transform, as a viewer would fill it in between key frames."""
    animation = element.find(SVG + "animateTransform")
    if animation is None:
        steps = re.findall(r"(\w+)\((.*?)\)", element.get("transform", ""))
        return [(kind, numbers(values)) for kind, values in steps]
    times = numbers(animation.get("keyTimes"))
    values = animation.get("values").split(";")
    assert len(times) == len(values) and times == sorted(times)
    assert times[0] == 0 and times[-1] == 1
    after = next(i for i, time in enumerate(times) if time > fraction)
    share = (fraction - times[after - 1]) / (times[after] - times[after - 1])
    ends = zip(numbers(values[after - 1]), numbers(values[after]))
    return [(animation.get("type"), [a + (b - a) * share for a, b in ends])]


def drawn_limbs(element, fraction, place=0j, angle=0.0):
    """Yields each limb's base and unwrapped angle. A point is x + yi in pixels, with y down."""
    for kind, values in transform_at(element, fraction):
        if kind == "translate":
            place += complex(*values) * cmath.rect(1, math.radians(angle))
        else:
            angle += values[0]
    if element.tag == SVG + "path":
        yield place, angle
    for child in element:
        yield from drawn_limbs(child, fraction, place, angle)


class Drawn:
    """One pose of the figure in a picture."""

    def __init__(self, leap, group, fraction=0.0):
        self.limbs = sorted(leap["limbs"], key=lambda limb: limb.get("layer", 0))
        self.trunk = leap["limbs"][0]["name"]
        names = [limb["name"] for limb in self.limbs]
        self.placed = dict(zip(names, drawn_limbs(group, fraction), strict=True))

        # The longest limb's outline gives the scale most exactly. Its sides end level with its tip.
        paths = [numbers(path.get("d")) for path in group.iter(SVG + "path")]
        limb, path = max(zip(self.limbs, paths), key=lambda pair: pair[0]["length"])
        taper = (limb["widths"][0] - limb["widths"][1]) / 2 / limb["length"]
        self.scale = -path[3] / (limb["length"] + taper * limb["widths"][1] / 2)

    def point(self, limb, along):
        base, angle = self.placed[limb["name"]]
        return base / self.scale - 1j * cmath.rect(along * limb["length"], math.radians(angle))

    def weights(self):
        shares = [(0, 1 / 6), (0.5, 2 / 3), (1, 1 / 6)]
        return [(self.point(l, at), l["mass"] * share) for l in self.limbs for at, share in shares]

    def center(self):
        return sum(p * mass for p, mass in self.weights()) / sum(l["mass"] for l in self.limbs)

    def lowest(self):
        return max(self.point(l, end).imag + l["widths"][end] / 2 for l in self.limbs for end in (0, 1))

    def check_joints(self):
        by_name = {limb["name"]: limb for limb in self.limbs}
        for limb in self.limbs:
            if "parent" in limb:
                angle = self.placed[limb["name"]][1] - self.placed[limb["parent"]][1]
                low, high = limb.get("limits", (0, 0))
                assert low - 0.011 <= angle - limb.get("rest", 0) <= high + 0.011, limb
                socket = self.point(by_name[limb["parent"]], limb.get("along", 1))
                assert abs(self.point(limb, 0) - socket) < 0.002, limb


def momentum(early, late, seconds):
    """Adds up each weight's inertia times its rate about the center of mass."""
    total, centers = 0.0, (early.center(), late.center())
    for (before, mass), (after, _) in zip(early.weights(), late.weights()):
        total += mass * ((before - centers[0]).conjugate() * (after - centers[1])).imag
    return math.degrees(total) / seconds


def check_flight(leap, picture, poses, seconds):
    """Checks poses that are at equal steps of time, from the takeoff to the landing."""
    takeoff, landing = leap["takeoff"], leap["landing"]
    for i, pose in enumerate(poses):
        time = seconds * i / (len(poses) - 1)
        rise = poses[0].center().imag - pose.center().imag
        assert abs(rise - (takeoff["up"] * time - 4.905 * time**2)) < 0.005, (time, rise)
        pose.check_joints()

    surface = next(float(r.get("y")) for r in picture.iter(SVG + "rect") if r.get("y"))
    heights = [surface / pose.scale - pose.lowest() for pose in poses]
    assert abs(heights[0] - takeoff.get("height", 0)) < 0.005
    assert abs(heights[-1]) < 0.005 and min(heights) > -0.005

    first, last = (pose.placed[pose.trunk][1] for pose in (poses[0], poses[-1]))
    sign = math.copysign(1, takeoff["spin"])
    caption = "".join(picture.itertext())
    made, _, error = map(float, re.search(r"(\d+) of (\d+) half.* error (\S+)°", caption).groups())
    assert round(first, 2) == takeoff["angle"] and made == round(sign * (last - first) / 180)
    assert abs(math.remainder(last - sign * error - landing["angle"], 360)) < 0.011
    is_good = made == landing["half_turns"] and abs(error) <= landing["tolerance"]
    assert ("ACCEPTED" in caption, "MISS" in caption) == (is_good, not is_good)


def check(leap, exit_code):
    pathlib.Path("leap.json").write_text(json.dumps(leap))
    assert subprocess.run([os.environ["PROGRAM"], "leap.json", "out"]).returncode == exit_code

    animation = xml.parse("out/animation.svg").getroot()
    figure = next(g for g in animation.findall(SVG + "g") if g.find(f"{SVG}g//{SVG}path") is not None)
    loop = numbers(figure.find(SVG + "animateTransform").get("dur"))[0]
    seconds, steps = loop - PAUSE_BEFORE - PAUSE_AFTER, 149
    poses = [Drawn(leap, figure, (PAUSE_BEFORE + seconds * i / steps) / loop) for i in range(steps + 1)]
    check_flight(leap, animation, poses, seconds)

    inertia = sum(mass * abs(p - poses[0].center()) ** 2 for p, mass in poses[0].weights())
    for i in range(steps):
        travel = (poses[i].center() - poses[0].center()).real
        assert abs(travel - leap["takeoff"]["forward"] * seconds * i / steps) < 0.005
        ratio = momentum(poses[i], poses[i + 1], seconds / steps) / (inertia * leap["takeoff"]["spin"])
        assert abs(ratio - 1) < 0.02, (i, ratio)

    strip = xml.parse("out/strip.svg").getroot()
    groups = strip.findall(SVG + "g[@class='pose']")
    check_flight(leap, strip, [Drawn(leap, group) for group in groups], seconds)


diver, fox = (json.loads((EXAMPLES / name).read_text()) for name in ("diver.json", "fox.json"))
check(diver, 0)
check(fox, 0)

diver["takeoff"].update(forward=-1.0, angle=-12, spin=-185)
check(diver, 0)
diver["landing"].update(half_turns=7)
check(diver, 1)
