#!/usr/bin/env python3
"""Measures the titles in the pictures that the built program saves."""
import random
import unicodedata

from helpers.leaps import DIVER, varied
from helpers.program import PICTURES, SVG, numbers, run, saved_picture

# Of Helvetica Bold and Arial Bold, in thousandths of the font's size. The last is for other fonts.
WIDTHS = {
    238: "'", 278: " ,./I\\ijl’", 280: "|", 333: "!()-:;[]`ft", 389: "*r{}", 400: "°", 474: '"', 500: "z“”",
    556: "#$0123456789J_aceksvxy–", 584: "+<=>^~", 611: "?FLTZbdghnopqu", 667: "EPSVXY", 722: "&ABCDHKNRU",
    778: "GOQw", 833: "M", 834: "½", 889: "%m", 944: "W", 975: "@", 1000: "…—跳水", 1031: "Ю", 1250: "🦊",
}
WIDTH_OF = {char: width / 1000 for width, chars in WIDTHS.items() for char in chars}


def width_of(line):
    letters = (char for char in unicodedata.normalize("NFD", line.strip()) if not unicodedata.combining(char))
    return sum(WIDTH_OF[letter] for letter in letters)


def shown(title, **takeoff):
    """Returns the title's lines in each picture, having checked that they fit and cover nothing."""
    assert run(varied(DIVER, **takeoff) | {"title": title}).report.splitlines()[0] == title

    pictures = []
    for name in PICTURES:
        picture = saved_picture(name)
        caption = [text for text in picture.iter(SVG + "text") if not text.get("text-anchor")]
        *lines, _, _ = caption
        for line in lines:
            right = float(line.get("x")) + width_of(line.text) * float(line.get("font-size"))
            assert right <= float(picture.get("width")), (name, line.text)

        bottom = 0
        for text in caption:
            baseline, size = float(text.get("y")), float(text.get("font-size"))
            assert baseline - 0.9 * size >= bottom, (name, text.text)
            bottom = baseline + 0.22 * size

        # Nothing else comes up to the caption. The target is an arrow that starts as far below its center.
        path = picture.find(SVG + "polyline").get("points").split()
        target = next(g for g in picture.findall(SVG + "g") if g[0].get("fill") == "#1b7a4b")
        assert numbers(target.get("transform"))[1] - numbers(target[1].get("d"))[1] > bottom
        assert takeoff or min(map(float, path[1::2])) - bottom > 65  # Room for the diver's arms.
        pictures.append([line.text for line in lines])
    return pictures


def check_whole(title):
    for lines in shown(title):
        assert "".join(lines) == title, lines


check_whole("Scene 14, shot 3: reverse 2½ somersaults in the tuck position from the 3 m springboard")

# Every character, 120 times with nowhere to break.
for char in sorted(WIDTH_OF.keys() - {" "}):
    check_whole(char * 120)

# Words of any length, in small letters and in capitals.
rng = random.Random(0)
for size in range(40, 121, 4):
    title = "".join(rng.choices("etaoinshrdlumwé    ", k=size - 1)).strip() + "."
    check_whole(title)
    check_whole(title.upper())

# A title that fits stays on one line, and one that doesn't is broken between words.
assert shown(DIVER["title"]) == [[DIVER["title"]]] * 2
assert all(line.endswith("somersault ") for lines in shown("somersault " * 10) for line in lines)

# A belly flop from the ground or onto the board leaves little room for the target.
for height in (0, 3):
    shown("W" * 120, height=height, angle=80, up=-1, spin=0)

for size in (121, 100_000):
    for lines in shown("W" * size):
        assert "".join(lines) == "W" * 120 + "…"
