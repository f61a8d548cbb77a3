# Notes

## Open questions about the spec
There are none.

## Rules that must always hold
1. The center of mass follows one parabola, whatever the limbs do.
2. The spin's momentum never changes in the air, so curling up speeds the rotation.
3. No joint goes past its limit, in a pose or between two poses, even in an overshoot.
4. A leap is accepted only with exactly the half turns that I asked for, a landing within my tolerance,
   and its last pose reached. No accepted leap cuts a hold short or hits the board.
5. No part of the figure ever passes through the board.
6. If no timing works, I get the closest attempt among all the timings and spins that my file allows,
   even those in which a change starts late or never. Attempts rank by being accepted, then reaching the
   last pose, then not hitting the board, and then the smallest error.
7. A miss is labeled as one wherever it's shown, and its explanation is true of the flight that I'm shown.
8. The pictures and the sheet show the leap that was judged. The pictures state its landing error, and a
   figure posed from the sheet's rows is where the animation has it.
9. The spin never changes by more than my leeway, or without my being told.
10. An overshoot is part of the leap that's judged, and not only drawn. A change with one takes as long
    as one without, and ends exactly in my pose.
11. If a dive on frames that tucks and opens by turns is accepted with longer holds, it's accepted
    without them.
12. A finished run never leaves another leap's sheet beside my pictures without telling me.

## Other rules
These are the ones that neither SPEC.md nor README.md gives.

### The flight
- Gravity is 9.81 m/s², and there's no air resistance.
- Limbs may pass through one another.
- In a change, all the joints ease in and out together. A joint whose limit cuts its overshoot short eases
  to that limit and back. If the pose is at the limit, the joint gets there at the turning point, and stays.
- The flight ends when any part of the outline first touches the surface or goes into the board, from any
  side, and even on the way up. The turn and the error are measured there, and the animation stops.
  Standing on the board at takeoff is no hit, but a foot that then presses into it is.
- A miss keeps its holds too, until the flight ends.

### The verdict
- In counting half turns, exactly 90° left over counts as one more. A dive from a lean of 60° to an entry
  at 145° has none, so asking for one is refused.
- The error doesn't wrap: the right angle after one somersault too few is an error of -360°.
- The landing is judged as it's printed, to a hundredth of a degree. The takeoff angle, the landing angle
  and the tolerance may have two decimal places.
- The last change has to be over even if it moves no joint. With no changes, it's the takeoff's hold that
  has to be over.
- An accepted leap needn't have the smallest error that any timing or spin has.
- Of equally close timings that it tried, the search prefers one that holds each pose for a while. But on
  frames, with three or more changes, a timing that only its last stage finds is the first that lands, and
  may hold a pose for 0 frames.

### A miss's explanation
It's the first of these that fits.
- The flight ends within 0.01 s, before any rounding: it presses into the surface or the board at takeoff.
- It hits the board.
- It lands before its last pose. This says how many seconds all the changes need, and the holds too if any
  is above 0.
- Neither the requested turn nor the one made goes with the spin: it "turns too far" if the one made is
  the larger, and otherwise "doesn't turn far enough".
- Otherwise the error's sign decides, even if it turns the opposite way from the one requested. So +5° of
  -15° "turns too far", and -5° of +15° "doesn't turn far enough".

### Refusals
- Numbers have wide ranges, which a refusal states: lengths of 1 mm to 100 m, masses of 0.1 g to
  1,000 t, heights up to 1 km, speeds up to 100 m/s, changes of 1 ms to 60 s, angles within ±360°,
  and up to 10,000 half turns.
- A pose that's past a limit is refused even if it isn't used, and a hold without a frame rate even if it's 0.
- The limit of 100 turns a second is on the trunk, in every pose and change. A leeway that could break it,
  or stop or reverse the spin, is refused even if my own spin would have landed the leap.
- A refusal names at most one line, at its start. For a name that's on another line than its value, that's
  the value's.

### The saved files
- Each picture fits the whole flight, so a figure that falls hundreds of times its own height is only a
  few pixels tall.
- The strip's width stands for time, so it squeezes a leap that travels many times its own length. A
  pose that clears the board can then overlap it there. The animation has the true places.
- A mark for the center of mass is 7.5 pixels across with its outline, or a quarter of the most compact
  pose's longest dimension if that's less. The poses that count are those of the takeoff and the changes,
  even if the flight ends first, and any in between that the picture draws.
- A title is broken into as many lines as a picture needs. After 120 characters it ends in "…" there,
  and the report prints it whole.
- The sheet's lines end in LF.
- The warning of an old sheet is given for anything named frames.csv, whatever it holds, or if the folder
  can't be checked.
- Each picture, and the sheet, replaces the old one whole, but if a run exits with 3, some may be new
  and some old.
