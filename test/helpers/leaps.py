"""The example leaps, and ways to vary a leap. Each returns a copy."""
import copy
import json
import pathlib

EXAMPLES = pathlib.Path(__file__).resolve().parents[2] / "examples"
DIVER, FOX = (json.loads((EXAMPLES / name).read_text()) for name in ("diver.json", "fox.json"))


def varied(leap, changes=None, landing=(), **takeoff):
    """`changes` replaces the leap's, with a pose and its seconds for each."""
    leap = copy.deepcopy(leap)
    leap["takeoff"].update(takeoff)
    leap["landing"].update(landing)
    if changes is not None:
        leap["changes"] = [{"pose": pose, "seconds": seconds} for pose, seconds in changes]
    return leap


def on_frames(leap, rate, *holds):
    """The holds are for the takeoff, and then for each change."""
    leap = copy.deepcopy(leap) | {"frame_rate": rate}
    for entry, hold in zip([leap["takeoff"], *leap["changes"]], holds):
        entry["hold"] = hold
    return leap


def springy(leap, *overshoots):
    """Takes an overshoot for each change, or one for them all."""
    leap = copy.deepcopy(leap)
    if len(overshoots) == 1:
        overshoots *= len(leap["changes"])
    for change, overshoot in zip(leap["changes"], overshoots, strict=True):
        change["overshoot"] = overshoot
    return leap


def limber(leap):
    """Moves the joints' limits out of the way, so that every overshoot swings in full."""
    leap = copy.deepcopy(leap)
    for joint in leap["limbs"][1:]:
        joint["limits"] = [-360, 360]
    return leap
