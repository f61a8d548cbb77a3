"""Reads the figure out of a saved picture, as a viewer would draw it. It knows only the leap's file."""
import cmath
import math
import re

from .program import SVG, numbers, saved_picture

PAUSE_BEFORE, PAUSE_AFTER = 0.5, 1.0


def transform_at(element, fraction):
    """Returns the element's transform, as a viewer would fill it in between key frames."""
    animation = element.find(SVG + "animateTransform")
    if animation is None:
        steps = re.findall(r"(\w+)\((.*?)\)", element.get("transform", ""))
        return [(kind, numbers(values)) for kind, values in steps]
    times = numbers(animation.get("keyTimes"))
    values = animation.get("values").split(";")
    assert len(times) == len(values) and times == sorted(times)
    assert times[0] == 0 and times[-1] == 1
    after = next(i for i, time in enumerate(times) if time > fraction)
    share = (fraction - times[after - 1]) / (times[after] - times[after - 1])
    ends = zip(numbers(values[after - 1]), numbers(values[after]))
    return [(animation.get("type"), [a + (b - a) * share for a, b in ends])]


def drawn_limbs(element, fraction, place=0j, angle=0.0):
    """Yields each limb's base and unwrapped angle. A point is x + yi in pixels, with y down."""
    for kind, values in transform_at(element, fraction):
        if kind == "translate":
            place += complex(*values) * cmath.rect(1, math.radians(angle))
        else:
            angle += values[0]
    if element.tag == SVG + "path":
        yield place, angle
    for child in element:
        yield from drawn_limbs(child, fraction, place, angle)


class Drawn:
    """One pose of the figure in a picture."""

    def __init__(self, leap, group, fraction=0.0):
        self.limbs = sorted(leap["limbs"], key=lambda limb: limb.get("layer", 0))
        self.trunk = leap["limbs"][0]["name"]
        names = [limb["name"] for limb in self.limbs]
        self.placed = dict(zip(names, drawn_limbs(group, fraction), strict=True))

        # The longest limb's outline gives the scale most exactly. Its sides end level with its tip.
        paths = [numbers(path.get("d")) for path in group.iter(SVG + "path")]
        limb, path = max(zip(self.limbs, paths), key=lambda pair: pair[0]["length"])
        taper = (limb["widths"][0] - limb["widths"][1]) / 2 / limb["length"]
        self.scale = -path[3] / (limb["length"] + taper * limb["widths"][1] / 2)

    def point(self, limb, along):
        base, angle = self.placed[limb["name"]]
        return base / self.scale - 1j * cmath.rect(along * limb["length"], math.radians(angle))

    def weights(self):
        shares = [(0, 1 / 6), (0.5, 2 / 3), (1, 1 / 6)]
        return [(self.point(l, at), l["mass"] * share) for l in self.limbs for at, share in shares]

    def center(self):
        return sum(p * mass for p, mass in self.weights()) / sum(l["mass"] for l in self.limbs)

    def lowest(self):
        return max(self.point(l, end).imag + l["widths"][end] / 2 for l in self.limbs for end in (0, 1))

    def span(self):
        """Returns the outline's longest dimension, in pixels."""
        ends = [(self.point(l, end), l["widths"][end] / 2) for l in self.limbs for end in (0, 1)]
        return self.scale * max(abs(p - q) + r + s for p, r in ends for q, s in ends)

    def foot(self, ahead):
        """Returns the x of the lowest point, or of the foremost if several are level."""
        ends = [self.point(l, end) + 0.5j * l["widths"][end] for l in self.limbs for end in (0, 1)]
        return ahead * max(ahead * end.real for end in ends if end.imag > self.lowest() - 0.001)

    def gap(self, board):
        """Returns how far the outline is from a board, given as its x, y and width in pixels."""
        left, y, width = (number / self.scale for number in board)
        disks = [
            (self.point(l, i / 100), (l["widths"][0] * (100 - i) + l["widths"][1] * i) / 200)
            for l in self.limbs for i in range(101)
        ]
        return min(abs(p - complex(min(max(p.real, left), left + width), y)) - radius for p, radius in disks)

    def joints(self):
        return [limb for limb in self.limbs if "parent" in limb]

    def bend(self, limb):
        return self.placed[limb["name"]][1] - self.placed[limb["parent"]][1] - limb.get("rest", 0)

    def is_in_pose(self, bends):
        return all(abs(self.bend(limb) - bends.get(limb["name"], 0)) < 0.011 for limb in self.joints())

    def check_joints(self):
        by_name = {limb["name"]: limb for limb in self.limbs}
        for limb in self.joints():
            low, high = limb.get("limits", (0, 0))
            assert low - 0.011 <= self.bend(limb) <= high + 0.011, limb
            socket = self.point(by_name[limb["parent"]], limb.get("along", 1))
            assert abs(self.point(limb, 0) - socket) < 0.002, limb


class Animation:
    """The last run's animation.svg, which plays `slow` times slower than life."""

    def __init__(self, leap, slow=1):
        self.leap, self.slow, self.picture = leap, slow, saved_picture("animation")
        self.figure = next(g for g in self.picture.findall(SVG + "g") if g.find(f"{SVG}g//{SVG}path") is not None)
        self.motion = self.figure.find(SVG + "animateTransform")
        self.loop = numbers(self.motion.get("dur"))[0]
        self.seconds = (self.loop - PAUSE_BEFORE - PAUSE_AFTER) / slow

    def pose_at(self, time):
        """Returns the figure as it's drawn this many seconds into the flight."""
        return Drawn(self.leap, self.figure, (PAUSE_BEFORE + time * self.slow) / self.loop)

    def key_poses(self):
        return [Drawn(self.leap, self.figure, key) for key in numbers(self.motion.get("keyTimes"))[:-1]]


class Strip:
    """The last run's strip.svg."""

    def __init__(self, leap):
        self.picture = saved_picture("strip")
        self.poses = [Drawn(leap, group) for group in self.picture.findall(SVG + "g[@class='pose']")]


def surface_y(picture):
    return next(float(rect.get("y")) for rect in picture.iter(SVG + "rect") if rect.get("y"))
