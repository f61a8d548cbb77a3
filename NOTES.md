# Notes

## Open questions about the spec
- What should a miss say if it turns the opposite way from the one requested, as +5° of -15° does? The
  ticket only rewords misses in which neither turn is positive. So the error's sign still decides: that one
  "turns too far", and -5° of +15° "doesn't turn far enough". "Turns the wrong way" might be truer.

## Rules that must always hold
1. The center of mass follows one parabola, whatever the limbs do.
2. The spin's momentum never changes in the air, so curling up speeds the rotation.
3. No joint goes past its limit, in a pose or between two poses, even in an overshoot.
4. A leap is accepted only with exactly the half turns that I asked for, and a landing within my
   tolerance.
5. If no timing works, I get the closest attempt, and it's labeled as a miss wherever it's shown.
6. The pictures show the leap that was judged, and state its landing error.
7. A leap that hits the board is never accepted, and no part of the figure ever passes through it.
8. A miss is the closest attempt among all the timings and spins that my file allows, even those in
   which a change starts late or never. Attempts rank by being accepted, then reaching the last pose,
   then not hitting the board, and then the smallest error.
9. The sheet is the leap that was judged: a figure posed from its rows is where the animation has it.
10. No accepted leap cuts a hold short.
11. The spin never changes by more than my leeway, or without my being told.
12. A change with an overshoot takes as long as one without, and ends exactly in my pose.
13. The overshoot is part of the leap that's judged, and not only drawn.
14. If a dive on frames that tucks and opens by turns is accepted with longer holds, it's accepted
    without them.
15. A finished run never leaves another leap's sheet beside my pictures without telling me.
16. A miss's explanation is true of the flight that I'm shown.

## Other rules
- Gravity is 9.81 m/s², and there's no air resistance.
- Half turns are the trunk's whole rotation from the takeoff's angle, in the direction of the spin, to
  the nearest 180°. Exactly 90° left over counts as one more. So a dive from a lean of 60° to an entry
  at 145° has no half turns, and asking for one is refused.
- The figure has to reach its last pose. A diver who hits the water at the right angle while still
  curled up is a miss.
- Limbs may pass through one another.
- Without frames, the search may overlook a window narrower than a millisecond. On frames, with one or
  two changes and a flight of up to 120 frames, it overlooks no timing.
- A fast limb may graze the surface or the board by a few millimeters unnoticed.
- The flight ends when any part of the outline first touches the surface or goes into the board, from
  any side, and even on the way up. The turn and the error are measured there, and the animation stops.
- Standing on the board at takeoff is no hit, but a foot that then presses into it is.
- A miss that ends within 0.01 s, before any rounding, is explained as pressing into the surface or the
  board at takeoff, whatever else is wrong with it. A later hit is explained as a hit, even if it comes
  before the last pose.
- Any other miss that ends before its last pose says how many seconds all the changes need, and the holds
  too if any is above 0.
- The landing is measured to a hundredth of a degree, and judged as it's printed. The takeoff angle,
  the landing angle and the tolerance may have two decimal places.
- The error doesn't wrap: the right angle after one somersault too few is an error of -360°.
- An accepted leap is within tolerance, but needn't have the smallest error that any timing has.
- The last pose is reached when the last change and its hold are over, even if that change moves no
  joint. With no changes, that's the takeoff's hold.
- With a frame rate, takeoff is frame 1 and every change starts and ends on a whole frame. Its seconds
  round to the nearest whole frames, a half up, and at least one. The flight still ends at the first
  touch, even between frames.
- A hold needs a frame rate, even a hold of 0. A miss keeps its holds too, until the flight ends.
- The leeway changes the spin by whole degrees a second. The spin nearest mine at which a leap is
  accepted wins, and the slower of two, even if another has less error. Equal misses go the same way.
- A leeway is refused if it could bring the spin to 0, reverse it, or take the trunk past 100 turns a
  second in any pose or change, even if my own spin would have landed the leap.
- With a frame rate, the sheet is saved for a miss too. Without one, no sheet is saved or removed. The
  warning is then given for anything named frames.csv, whatever it holds, or if the folder can't be checked.
- The sheet's lines end in LF. Its limbs' names are mine, even one such as `x` that's also a column's.
- A tie goes to the longer holds: of the timings that it tried, the search prefers one that holds each
  pose for a while. A timing that only the sifting finds is the first that lands, and its holds may be 0.
- The poses come in the order given, and none is skipped. In a change, all the joints ease in and
  out together: once with no overshoot, and otherwise once in the first three quarters of its time, as
  they swing past the pose, and again in the last quarter, as they come back.
- An overshoot is a whole percentage of each joint's own move, from 0 to 50. Its turning point may fall
  between frames. Passing through the pose doesn't count as reaching it, or toward its hold.
- A joint whose limit cuts its overshoot short eases to that limit and back. If the pose is at the limit,
  the joint gets there at the turning point, and stays. The others swing in full, and nothing is printed.
- The strip's poses are at equal steps of time, so a quick overshoot can fall between two of them.
- A spin of 0 counts its half turns clockwise.
- Half turns that can't end at the requested angle are refused as input, and so is a pose that's past
  a limit, even if it isn't used.
- A leap in which the trunk would pass 100 turns a second, in any pose or change, is refused.
- Numbers have wide ranges, which a refusal states: lengths of 1 mm to 100 m, masses of 0.1 g to
  1,000 t, heights up to 1 km, speeds up to 100 m/s, changes of 1 ms to 60 s, angles within ±360°,
  and up to 10,000 half turns.
- A refusal names at most one line, at its start. For a name that's on another line than its value, that's
  the value's.
- Each picture fits the whole flight, so a figure that falls hundreds of times its own height is only a
  few pixels tall.
- A mark for the center of mass is 7.5 pixels across with its outline, or a quarter of the most compact
  pose's longest dimension if that's less. The poses that count are those of the takeoff and the changes,
  even if the flight ends first, and any in between that the picture draws.
- A title is broken into as many lines as a picture needs. After 120 characters it ends in "…" there,
  and the report prints it whole.
- The strip's width stands for time, so it squeezes a leap that travels many times its own length. A
  pose that clears the board can then overlap it there. The animation has the true places.
- Each picture, and the sheet, replaces the old one whole, but if a run exits with 3, some may be new
  and some old.
