"""Builds very large figures, and runs the built program on them."""
import json
import os
import pathlib
import subprocess
import xml.etree.ElementTree as xml


def check(leap, exit_code):
    pathlib.Path("leap.json").write_text(json.dumps(leap))
    assert subprocess.run([os.environ["PROGRAM"], "leap.json", "out"]).returncode == exit_code
    for name in ("animation", "strip"):
        source = pathlib.Path(f"out/{name}.svg").read_text()
        xml.fromstring(source)
        assert "NaN" not in source and "inf" not in source.lower()


def snake(count, length, mass, seconds, changes):
    limbs = [{"name": str(i), "length": length, "mass": mass} for i in range(count)]
    for i in range(1, count):
        limbs[i].update(parent=str(i - 1), limits=[-360, 360])
    return {
        "limbs": limbs,
        "poses": {"straight": {}, "coiled": {str(i): 300 / count for i in range(1, count)}},
        "changes": [{"pose": pose, "seconds": seconds} for pose in ["coiled", "straight"] * (changes // 2)],
    }


def leap(figure, half_turns, **takeoff):
    landing = {"half_turns": half_turns, "angle": half_turns % 2 * 180}
    return {**figure, "takeoff": {"pose": "straight", **takeoff}, "landing": landing}
