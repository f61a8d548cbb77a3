"""Runs the built program, and reads what it saves."""
import dataclasses
import functools
import json
import os
import pathlib
import re
import subprocess
import xml.etree.ElementTree as xml

SVG = "{http://www.w3.org/2000/svg}"
PICTURES = ("animation", "strip")


@dataclasses.dataclass
class Run:
    exit_code: int
    report: str


def run(leap, slow=1):
    """Runs the program on a leap that it mustn't refuse. What it saves replaces the last run's."""
    pathlib.Path("leap.json").write_text(json.dumps(leap))
    options = [] if slow == 1 else ["--slow", str(slow)]
    process = subprocess.run([os.environ["PROGRAM"], "leap.json", "out", *options], stdout=subprocess.PIPE)
    assert process.returncode in (0, 1), process.returncode
    return Run(process.returncode, process.stdout.decode())


def saved_text(file_name):
    return pathlib.Path("out", file_name).read_text()


def saved_picture(name):
    return xml.fromstring(saved_text(f"{name}.svg"))


@functools.lru_cache(maxsize=4096)
def numbers(text):
    return [float(number) for number in re.findall(r"-?\d+\.?\d*", text)]
