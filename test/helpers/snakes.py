"""Builds very large figures, and checks that the built program copes with them."""
from .program import PICTURES, run, saved_picture, saved_text


def check(leap, exit_code):
    result = run(leap)
    assert result.exit_code == exit_code, result.report
    for name in PICTURES:
        saved_picture(name)  # This fails unless it's well-formed.
        source = saved_text(f"{name}.svg")
        assert "NaN" not in source and "inf" not in source.lower()


def snake(count, length, mass, seconds, changes):
    limbs = [{"name": str(i), "length": length, "mass": mass} for i in range(count)]
    for i in range(1, count):
        limbs[i].update(parent=str(i - 1), limits=[-360, 360])
    return {
        "limbs": limbs,
        "poses": {"straight": {}, "coiled": {str(i): 300 / count for i in range(1, count)}},
        "changes": [{"pose": pose, "seconds": seconds} for pose in ["coiled", "straight"] * (changes // 2)],
    }


def leap(figure, half_turns, **takeoff):
    landing = {"half_turns": half_turns, "angle": half_turns % 2 * 180}
    return {**figure, "takeoff": {"pose": "straight", **takeoff}, "landing": landing}
