"""The leaps whose pictures and sheets are measured."""
import dataclasses

from .leaps import DIVER, FOX, limber, on_frames, springy, varied


@dataclasses.dataclass
class Case:
    leap: dict
    outcome: str  # Some words that the report has to have.
    slow: float = 1


backward = varied(DIVER, forward=-1.0, angle=-12, spin=-185)
reverse = varied(DIVER, angle=-5, spin=-190, landing={"angle": -172})
scramble = [("gather", 0.05), ("strike", 0.15), ("gather", 0.05), ("gather", 0.15)]
sluggish = varied(DIVER, [("tuck", 0.25), ("entry", 2)], {"half_turns": 4, "angle": -17.49})

CASES = [
    # The examples, and dives that go straight up, go backward or miss.
    Case(DIVER, "ACCEPTED"),
    Case(FOX, "ACCEPTED"),
    Case(varied(DIVER, forward=0, board=False), "ACCEPTED"),
    Case(backward, "ACCEPTED"),
    Case(varied(backward, landing={"half_turns": 7}), "doesn't turn far enough"),
    Case(varied(DIVER, landing={"half_turns": 1}), "turns too far"),

    # A reverse dive clears the board if it can. Others hit it, even before their last pose.
    Case(reverse, "ACCEPTED"),
    Case(varied(reverse, forward=0.5), "hit the board"),
    Case(varied(DIVER, forward=-0.1), "hit the board"),
    Case(varied(DIVER, forward=0), "hit the board"),
    Case(varied(DIVER, [("tuck", 2)], forward=0, up=2), "hit the board"),

    # Slower and faster than life.
    Case(FOX, "ACCEPTED", slow=4),
    Case(DIVER, "ACCEPTED", slow=0.25),

    # No changes, one change, and four that keep the fox's limbs just off the ground.
    Case(varied(DIVER, changes=[], spin=110, landing={"half_turns": 1}), "ACCEPTED"),
    Case(varied(DIVER, changes=[]), "doesn't turn far enough"),
    Case(varied(DIVER, changes=[("tuck", 0.3)]), "ACCEPTED"),
    Case(varied(FOX, scramble, {"half_turns": 7, "angle": 115}, up=2.6, angle=-20, spin=260), "turned 251."),

    # No spin, with changes and without.
    Case(varied(DIVER, spin=0, landing={"half_turns": 0, "angle": 15, "tolerance": 30}), "ACCEPTED"),
    Case(varied(DIVER, spin=0), "doesn't turn far enough"),
    Case(varied(DIVER, changes=[], spin=0, landing={"half_turns": 0, "angle": 15}), "error 0.00°"),

    # The half turns and the angle are right, but she's still opening when she lands.
    Case(sluggish, "MISS: 4 of 4 half turns, landing error 0.00°"),

    # The fox lands before even its first change is over.
    Case(varied(FOX, [("gather", 0.5), ("strike", 0.5)], up=1, spin=400), "before it has reached its last pose"),

    # On frames, with a sheet: slow rates and fast, either spin, a hit, and a hold that's cut short.
    Case(on_frames(DIVER, 24), "turns too far"),
    Case(on_frames(varied(DIVER, spin_leeway=10), 24, 5, 0, 3), "2°/s slower", slow=4),
    Case(on_frames(varied(backward, landing={"half_turns": 7}, spin_leeway=30), 25, 3, 0, 2), "°/s faster"),
    Case(on_frames(FOX, 240, 10, 10, 10), "ACCEPTED"),
    Case(on_frames(varied(FOX, scramble), 30, 1, 1, 1, 1, 1), "frame 1: hold"),
    Case(on_frames(varied(DIVER, forward=0), 12), "hit the board"),
    Case(on_frames(DIVER, 24, 2, 2, 30), "reached and held"),

    # With a leeway and no frames.
    Case(varied(DIVER, changes=[], spin=80, spin_leeway=40, landing={"half_turns": 1}), "°/s faster"),

    # Overshoots within the joints' limits, and ones that they cut short, with frames and without.
    Case(springy(DIVER, 6, 0), "ACCEPTED"),
    Case(springy(DIVER, 50, 50), "ACCEPTED"),
    Case(springy(FOX, 20, 30), "ACCEPTED", slow=4),
    Case(springy(on_frames(varied(DIVER, spin_leeway=20), 24, 2, 0, 4), 6, 0), "1°/s faster"),
    Case(springy(on_frames(varied(backward, spin_leeway=20), 25, 3, 2, 2), 30, 15), "ACCEPTED"),

    # Her limits are out of the way, so every joint swings in full.
    Case(springy(limber(DIVER), 50, 50), "ACCEPTED"),

    # She hits the board, or lands before she has settled.
    Case(springy(varied(DIVER, forward=0), 25, 25), "hit the board"),
    Case(springy(varied(DIVER, [("tuck", 1.6)], {"half_turns": 7}), 40), "before it has reached its last pose"),
]
