# Notes

## Open questions about the spec
- **What is a half turn?** The spec doesn't say where counting starts. Here it's the trunk's whole
  rotation from takeoff to landing, in the direction of the spin, to the nearest 180°. Exactly 90°
  left over counts as one more.
- **Does the figure have to finish opening?** Here it does. A diver who hits the water at the right
  angle while still curled up is a miss.

## Rules that must always hold
1. The center of mass follows one parabola, whatever the limbs do.
2. The spin's momentum never changes in the air, so curling up speeds the rotation.
3. No joint goes past its limit, in a pose or between two poses.
4. A leap is accepted only with exactly the half turns that I asked for, and a landing within my
   tolerance.
5. If no timing works, I get the closest attempt, and it's labeled as a miss wherever it's shown.
6. The pictures show the leap that was judged, and state its landing error.
