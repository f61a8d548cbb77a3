"""A plain model of what the joints should do, worked out from the leap's file and the printed report."""
import fractions
import math
import re


def change_seconds(leap):
    """Returns how long each change takes, which on frames is a whole number of them."""
    if "frame_rate" not in leap:
        return [change["seconds"] for change in leap["changes"]]
    rate, written = leap["frame_rate"], (fractions.Fraction(str(change["seconds"])) for change in leap["changes"])
    return [max((2 * seconds * rate + 1) // 2, 1) / rate for seconds in written]


def hold_seconds(leap):
    return [entry.get("hold", 0) / leap.get("frame_rate", 1) for entry in [leap["takeoff"], *leap["changes"]]]


def told_spin(leap, report):
    """Returns the spin that she's told the figure has, which has to be within her leeway."""
    spin, note = leap["takeoff"]["spin"], re.search(r"The spin was made (\d+)°/s (slower|faster)\.", report)
    if note is None:
        return spin
    assert 0 < int(note[1]) <= leap["takeoff"]["spin_leeway"]
    return spin + math.copysign(int(note[1]), spin if note[2] == "faster" else -spin)


def eased(share):
    u = min(max(share, 0), 1)
    return u * u * (3 - 2 * u)


class Timing:
    """The times that the command printed, which are rounded to a millisecond."""

    def __init__(self, leap, report):
        events = [(float(time), event) for time, event in re.findall(r"(\S+) s  (?:frame \S+: )?([^,\n]+)", report)]
        names = [leap["takeoff"]["pose"]] + [change["pose"] for change in leap["changes"]]
        planned = [f"{verb} {name}" for name in names for verb in ("change to", "hold")][1:]
        self.hits_board = "This is the closest attempt, and it hits the board.\n" in report
        ending = "hit the board" if self.hits_board else "land"
        assert [event for _, event in events] == planned[: len(events) - 1] + [ending]
        holds = [end - start for (start, _), (end, _) in zip(events[::2], events[1::2])]
        self.is_complete = len(events) - 1 == len(planned) and holds[-1] >= hold_seconds(leap)[-1]
        assert all(held > least - 0.0011 for held, least in zip(holds[:-1], hold_seconds(leap)))
        self.landing = events[-1][0]
        self.poses = [leap["poses"][name] for name in names]
        starts = [time for time, _ in events[1:-1:2]]
        overshoots = [change.get("overshoot", 0) for change in leap["changes"]]
        self.changes = list(zip(starts, change_seconds(leap), overshoots))

    def bend(self, limb, time):
        bends, (low, high) = [pose.get(limb["name"], 0) for pose in self.poses], limb.get("limits", (0, 0))
        bend = bends[0]
        for (start, seconds, overshoot), before, after in zip(self.changes, bends, bends[1:]):
            u = (time - start) / seconds
            if overshoot == 0:
                bend += (after - before) * eased(u)
            else:
                peak = min(max(before + (after - before) * (1 + overshoot / 100), low), high)
                bend += (peak - before) * eased(u * 4 / 3) + (after - peak) * eased(u * 4 - 3)
        return bend

    def check_pose(self, pose, time):
        for limb in pose.joints():
            near = [self.bend(limb, time + slip) for slip in (-0.0005, 0, 0.0005)]
            assert min(near) - 0.1 <= pose.bend(limb) <= max(near) + 0.1, (time, limb)
