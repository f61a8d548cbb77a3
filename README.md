# somersault

Somersault is a command for animators who need a diver, or a pouncing fox, to turn convincingly in midair.
You describe a jointed figure, a few poses, the takeoff and the landing that you want. It works out when
the figure has to tuck and open to land that way, and draws the leap. The spin follows true physics, so
curling up makes the figure turn faster.

## Running it

From the top of this project, build the program and run it on the example diver. Its two arguments are
the leap's file and a folder for the pictures.

    stet build -o tmp/somersault
    tmp/somersault examples/diver.json tmp/diver

It prints its verdict, and then the timing that it found:

    Forward 1½ somersaults, tucked
    ACCEPTED: 3 of 3 half turns, landing error 0.00° (tolerance 3°)
    The requested landing angle is 172°.

      0.000 s  hold reach, spinning at 185°/s
      0.296 s  change to tuck
      0.546 s  hold tuck, spinning at 773°/s
      0.819 s  change to entry
      1.119 s  hold entry, spinning at 178°/s
      1.416 s  land, having turned 517.00°

It saves two pictures in the folder that you name. Both state the landing error, and show the
requested angle as a green arrow.

- `animation.svg` plays the leap in a browser.
- `strip.svg` overlays poses at equal steps of time. Heights and angles are true, and the poses are
  spread sideways so that each can be seen. A pose that hits the board stands apart at the end, with
  the end of the board drawn again beside it.

The animation plays at life speed, unless you add `--slow N` to play it N times slower:

    tmp/somersault examples/fox.json tmp/fox --slow 4

To make a leap of your own, copy one of the examples and edit it, as [The leap's file](#the-leaps-file) describes.

## Accepted leaps and misses

A leap is `ACCEPTED` if the figure makes exactly the half turns that you asked for, reaches its last pose
and lands within your tolerance, without hitting the board. The landing error is how far its turn was
from yours. A negative error means too little rotation in the direction of the spin, which is clockwise
if there's no spin.

If no timing works, you get the closest attempt, which is labeled `MISS` and says what went wrong. In
choosing it, reaching the last pose counts first, then not hitting the board, and then the smallest error.
So in a miss, a change may start late or never.

A figure that takes off above the surface stands on a solid board. The board is a level line at the
takeoff's height, which ends under the figure's lowest point, or the foremost if several are level. It runs
back without limit: to the left, or to the right if `forward` is negative. A flight that hits it ends there.

The exit code is 0 for an accepted leap, 1 for a miss, 2 for input that can't be used, and 3 if the output
couldn't be written.

## The leap's file

The file is JSON, in meters, kilograms, seconds and degrees. Angles go clockwise from straight up, so a
figure that faces right is upright at 0 and headfirst at 180, and a positive spin is forward. The
figure's angle is that of its first limb, the trunk.

```json
{
  "title": "A pocket knife",
  "limbs": [
    {"name": "handle", "length": 1, "mass": 6},
    {"name": "blade", "parent": "handle", "length": 1, "mass": 6, "limits": [0, 170]}
  ],
  "poses": {"open": {}, "shut": {"blade": 170}},
  "takeoff": {"pose": "open", "height": 10, "forward": 1, "up": 4, "spin": 180},
  "changes": [{"pose": "shut"}, {"pose": "open"}],
  "landing": {"half_turns": 3, "angle": 180}
}
```

| In | Field | Meaning | Default |
|-|-|-|-|
| the file | `frame_rate` | Frames a second, a whole number from 1 to 240 | no frames |
| a limb | `name`, `length`, `mass` | It weighs as a thin, even rod. Give a pair of limbs that move together as one. | |
| | `parent` | An earlier limb. Every limb but the trunk has one. | |
| | `along` | Where it joins the parent, from 0 (its base) to 1 (its tip) | 1 |
| | `rest` | The angle from the parent's direction to its own, before it bends | 0 |
| | `limits` | The least and most that it may bend | `[0, 0]` |
| | `widths` | At its base and its tip | a fifth of its length |
| | `color`, `layer` | As `#rrggbb` or `#rgb`. Higher layers are drawn in front. | red, 0 |
| a pose | a limb's name | How far that limb is bent from its rest | 0 |
| `takeoff` | `pose`, `spin` | The first pose, and its rate in degrees a second | |
| | `up`, `forward` | The speed of the center of mass, upward and to the right | `forward` is 0 |
| | `height` | Of the figure's lowest point, above the landing surface | 0 |
| | `angle` | The trunk's | 0 |
| | `board` | `false` if there's no board to hit or to draw. There's none at a height of 0. | `true` |
| | `hold` | The fewest frames that the first pose is kept, up to 10,000. It needs `frame_rate`. | 0 |
| | `spin_leeway` | How many whole degrees a second the spin may be changed by, up to 100 | 0 |
| a change | `pose`, `seconds` | The next pose, and how long the move takes. The search decides when it starts. | 0.25 seconds |
| | `overshoot` | How far the joints swing past the pose, as a whole percentage of their moves, up to 50 | 0 |
| | `hold` | The fewest frames that its pose is kept, as for the takeoff | 0 |
| `landing` | `half_turns` | The whole rotation in the direction of the spin, to the nearest 180° | |
| | `angle`, `tolerance` | The trunk's angle at the first touch, and how far off it may be | `tolerance` is 5 |
| | `surface` | `ground` or `water`, which only changes the picture | `ground` |

A file is refused if its half turns can't end at its landing angle, as one half turn from upright to upright
can't. It's refused too if the figure would spin at over 100 turns a second.

## Overshoot

With `overshoot`, the joints swing past the new pose in the first three quarters of the change's time,
and settle back into it in the last quarter. Each part eases in and out. A joint that goes from 20° to
120° with an overshoot of 10 swings to 130°. The change takes no longer, and the pose is reached, and its
hold begins, when the whole of it is over. On frames, the turning point may fall between two.

A joint never passes its `limits`. If its overshoot would, it swings only as far as the limit, and the
other joints still swing in full. So a knee that straightens to its limit doesn't overshoot at all, and
the report doesn't say so.

The swing changes how the figure turns and what it may touch, and the search times the leap with it. Both
pictures and the sheet show it, though a quick one can fall between two of the strip's poses, or two of
the sheet's rows. The report and the timelines give it as one change.

## Frames

With `frame_rate`, takeoff is frame 1, and every change starts and ends on a whole frame. Its `seconds`
round to the nearest whole frames, a half up, and at least one. The flight still ends at the first touch,
even between frames. The report and both timelines give frames. The last pose only counts as reached
once its `hold` is over.

With a frame rate, the program also saves a sheet, `frames.csv`, from which you can pose your own figure. It
has a row for each whole frame before the flight ends, and one for the end itself, whose frame has two
decimals. It's saved for a miss too, and `--slow` doesn't affect it. The knife's header is:

    frame,seconds,x,y,angle,blade,verdict

`x` and `y` place the trunk's base in meters, right of the center of mass at takeoff and above the
landing surface. `angle` is the trunk's, and never wraps. Then each other limb has a column for its
bend, in the file's order, and `verdict` is `ACCEPTED` or `MISS`.

A run without a frame rate leaves `frames.csv` alone. If there's one in the folder, it warns on standard error
that the sheet may show another leap.

## Leeway

Whole frames leave few timings to choose from: at 24 a second, the example diver misses by 7°. With
`spin_leeway`, the spin may be made a little faster or slower, with frames or without. You get the spin
nearest yours at which a leap is accepted, and the slower of two. If there's none, you get the closest
miss at any of those spins, and a tie goes to the nearest and then the slower. If the spin changed, the
report and both pictures say so, as in "The spin was made 2°/s slower."

A leeway is refused if it could bring the spin to 0, reverse it, or pass 100 turns a second.

## Limits

**A leap that can be landed may be called a miss, and a miss may not be the very closest.** If a miss is
near, try a wider `tolerance` or a `spin_leeway`. How likely this is depends on the leap:

- Without frames, the search may overlook a timing that has to be right to less than a millisecond. With
  three or more changes, it has been seen to overlook an easier one, though rarely.
- On frames, it overlooks no timing of one or two changes in a flight of up to 120 frames. In a longer
  flight it may.
- On frames, with three or more changes, it gives up after a fixed amount of work. That's likeliest with
  many changes at a high frame rate, close to the board. It lost none of 50,000 dives that can be landed,
  with 3 to 12 changes at 24 to 240 frames a second. It spends less on finding the closest miss, and at a
  high frame rate it often stops early. A lower frame rate, fewer changes or longer holds leave it fewer
  timings to try.
- With a leeway, each spin is searched in the same way. So a spin whose only good timing is overlooked can
  lose to one that's further from yours.

**A miss with a wide leeway can take minutes, with frames or without, and prints nothing meanwhile.** It has
to try every spin, and uses all your cores. With a leeway of 100, a miss by the example diver takes under
a second at 24 frames a second, and about a minute of one core without frames. A dive of four changes from
10 m, at 60 frames a second, took about two minutes on four cores. Start with no leeway, and add one when
the miss is near.

**A fast limb can graze the surface or the board unnoticed, even in an accepted leap.** The program looks for
a touch at small steps of time, and can miss one that falls between two. It may also pass over a timing that
only gets through in that way. For a figure of a person's size, the graze is usually a few millimeters at
most, but it grows with the limb and with how far that swings in one change. A 5 m limb can go about 1 cm into
the ground if it circles once in a change, and about 4 cm if it circles twice. If that would show, split the
swing into several changes, or leave more room with `height` or `up`.

**A limb's name can repeat a column of the sheet.** A limb that's named `frame`, `seconds`, `x`, `y`, `angle`
or `verdict` gives the header that name twice, so a script that finds columns by name may read the wrong
one. Rename the limb, or read the columns by their positions.

## What's proved, and what's tested

Stet's compiler proves the statements in this first list for every input. The proofs start from the file's
decoded JSON. They don't rule out a crash, or a good file being refused.

- No joint is past the limit that your file gives it, at any instant of a flight, even in an overshoot.
- A flight is planned with your poses, in your order, and none is skipped before the landing.
- A change is given the same time with an overshoot as without, and ends exactly in your pose.
- An overshoot aims each joint past your pose by your percentage, or at its limit if that comes first.
- The figure is placed around a point whose path is the same whatever the timing.
- The half turns, the angle and the tolerance that are judged are your file's. They're refused as
  contradictory only if no rotation makes those half turns and ends at that angle.
- The turn that's judged runs from the takeoff to the instant that the flight ends, and is rounded to a
  hundredth of a degree.
- A landing is labeled `ACCEPTED` exactly when it has the requested half turns, is within tolerance,
  has reached the last pose and wasn't found to hit the board, and `MISS` otherwise.
- The last pose only counts as reached if every change and the last hold are over, and the figure then
  lands in that pose.
- With a frame rate, every change starts on a whole frame, and ends on one unless the flight ends first.
  No accepted leap keeps a pose for fewer frames than your file's `hold`.
- There's a board exactly when the height is above 0 and `board` isn't `false`, and without one no
  flight is called a hit.
- At each spin, you get the best of the timings that the search judged: an accepted one first, then one
  that reached the last pose, then one that didn't hit the board, and then the smallest error. The search
  doesn't judge every timing, so a `MISS` is no proof that your leap can't be landed.
- The spin that's chosen is within your leeway. It's the nearest to yours at which the search found an
  accepted leap, or else the one with the closest miss. A tie goes to the nearest, and then the slower.
- Both pictures, the sheet and the report are made from the chosen attempt, its spin and its verdict.
- A miss never exits with 0, and only a miss exits with 1. Apart from `--help`, either code means that
  both pictures were saved, with the sheet if there's a frame rate, and the report was printed.
- Without a frame rate, such a run prints a warning unless it looked for a file and found none. That this
  file is the folder's `frames.csv`, and the warning's words, are only tested.

The ranges of the file's numbers, and the limit of 100 turns a second, are checked on every run.

Everything else is only tested, on examples and on generated leaps. That includes these statements:

- The limbs' sizes, weights and places, the takeoff's height and speed, and the time that each change takes
  are your file's, and that time is rounded to frames correctly.
- The figure turns at the chosen spin, and has the right pose and angle at each instant. That includes an
  overshoot's easing, when it turns back, and its effect on the turn and on what's touched.
- The figure is placed around its center of mass, which follows a parabola. The momentum is constant, and a
  flight ends at its first touch. These are measured from the limbs' positions, with overshoots and without.
- The board ends where it should, no part of the figure passes through it, and a hit ends against it.
  Flights are measured against a plain model of the board, and a wire 1 mm thick is whipped past it.
- The report and the pictures have the right words. They say if the spin was changed, and a miss's
  explanation is true of its flight.
- The saved files have the right names, the right leeways are refused, and each failure exits with 2 or 3
  as it should.
- The saved pictures show the flight that was judged. The motion and the joints are measured in them again,
  and compared with the printed timing, the caption and the exit code.
- A limb is drawn within a pixel of the outline that lands, a title fits its page in bold Arial, and a mark
  for the center of mass spans at most a quarter of the most compact pose.
- A figure that's posed from a row of the sheet has every limb where the saved animation has it.
- On frames, no timing is overlooked if there are few enough to go through. The search is compared with
  flying every timing, for up to five changes and for dives of 120 frames.
- A dive on frames that's accepted with longer holds is accepted without them. This is tried on dives that
  tuck and open by turns, with three to six changes.
- The search lands a leap that can be landed, a miss is the closest of all timings, and a tie goes to the
  longer holds. These can fail, as [Limits](#limits) says. The search is compared with known timings, a grid and
  random timings, including some that clear the surface by 3 mm or the board in a window of a millisecond.

To run the proofs and the tests, use `stet prove --thorough` and `stet test --thorough --scripts`.
[NOTES.md](NOTES.md) has the finer rules.
