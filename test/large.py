#!/usr/bin/env python3
"""Runs the built program on a very large figure, and on numbers at the ends of their ranges."""
import json
import os
import pathlib
import subprocess
import xml.etree.ElementTree as xml


def check(leap, exit_code):
    pathlib.Path("leap.json").write_text(json.dumps(leap))
    assert subprocess.run([os.environ["PROGRAM"], "leap.json", "out"]).returncode == exit_code
    for name in ("animation", "strip"):
        source = pathlib.Path(f"out/{name}.svg").read_text()
        xml.fromstring(source)
        assert "NaN" not in source and "inf" not in source.lower()


def snake(count, length, mass, seconds, changes):
    limbs = [{"name": str(i), "length": length, "mass": mass} for i in range(count)]
    for i in range(1, count):
        limbs[i].update(parent=str(i - 1), limits=[-360, 360])
    return {
        "limbs": limbs,
        "poses": {"straight": {}, "coiled": {str(i): 300 / count for i in range(1, count)}},
        "changes": [{"pose": pose, "seconds": seconds} for pose in ["coiled", "straight"] * (changes // 2)],
    }


def leap(figure, half_turns, **takeoff):
    landing = {"half_turns": half_turns, "angle": half_turns % 2 * 180}
    return {**figure, "takeoff": {"pose": "straight", **takeoff}, "landing": landing}


check(leap(snake(200, 0.01, 0.1, 0.2, 20), 21, height=100, up=10, spin=400), 0)
check(leap(snake(200, 0.01, 0.1, 0.05, 20), 101, height=0, up=8, spin=400), 1)
check(leap(snake(2, 0.001, 0.0001, 0.1, 2), 4001, height=1000, up=100, forward=100, spin=10_000), 0)
check(leap(snake(3, 100, 1_000_000, 60, 2), 10_000, height=1000, up=100, spin=-9000), 1)
check(leap(snake(2, 1, 1, 0.2, 2), 1, height=0, up=-100, spin=0), 1)
