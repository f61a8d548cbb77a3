# Reviews

## 2027-01-09, after the overshoot (28c72d8)

### Bug: on frames, a dive of four changes that can be landed is called a miss

Take examples/diver.json, and replace or add these fields:

```json
"frame_rate": 48,
"takeoff": {"pose": "reach", "height": 10, "forward": 1.1, "up": 4.8, "angle": 15, "spin": 345},
"changes": [{"pose": "tuck", "seconds": 0.2}, {"pose": "entry", "seconds": 0.25},
            {"pose": "tuck", "seconds": 0.15}, {"pose": "entry", "seconds": 0.15}],
"landing": {"half_turns": 7, "angle": 174, "tolerance": 1, "surface": "water"}
```

- **It did:** `MISS: 7 of 7 half turns, landing error -2.91°`, "This is the closest attempt", and exit 1.
- **The right answer** is `ACCEPTED`. Starting the changes on frames 40, 50, 66 and 86 lands at +0.03°.
  The program accepts the dive itself, at +0.03°, if the takeoff has `"hold": 20`, which only takes
  timings away. NOTES.md's rule 8 says that a miss is the closest of all the timings that the file allows.
- **README.md's limit doesn't cover it.** That excuses "a timing whose neighbors, a frame away, all do much
  worse". Here the neighbors land too: in my model, a first hold that's a frame shorter or longer gives
  -0.71° or -0.21°, and over 1,000 timings are accepted.
- **It also changes the spin needlessly.** With `"spin_leeway": 5`, it says "The spin was made 1°/s faster",
  though the file's own spin lands.
- **It happens at the default tolerance too.** Use a `frame_rate` of 60, a `height` of 27, a `spin` of 290,
  `seconds` of 0.25, 0.25, 0.15 and 0.2, and a `tolerance` of 5. That's a miss by +5.26°, but with
  `"hold": 59` on the takeoff it's accepted at +0.02°.

Of about 9,500 leaps on frames with three to six changes, each built from a timing that lands, 27 were
called misses. All 27 had four or five changes, at 25 to 60 frames a second.

### Known gaps that could hurt, for the owner to decide
- **An old sheet outlives its leap.** Save an accepted leap on frames, and then a miss with no frame rate in
  the same folder. The pictures say `MISS`, and `frames.csv` still has the old leap, marked `ACCEPTED`.
  Nothing warns of it, and only NOTES.md mentions it. A run that exits with 3 can leave the same mix.
- **A limit cuts an overshoot short, and nothing says so** (NOTES.md's open question). With 50 on the example
  diver's tuck, her shins swing to 150° and not 210°, and her thighs to -130° and not -166.5°.
- **A quick overshoot is judged, but isn't in the sheet.** At 24 frames a second, a two-frame change from 0°
  to 100° with an overshoot of 30 has no row above 100°. A figure keyed from the sheet never overshoots.
- **A miss with a wide leeway and no frames takes minutes, and prints nothing meanwhile.** The example diver
  with a `spin` of -185, `forward` 0.5, `angle` 0, overshoots of 10 and a leeway of 100, asked for 7 half
  turns to 180°, took 73 s on four cores (244 s of CPU). At 24 frames a second it took 0.5 s.
- **An unseen graze grows with the limb,** past README.md's "few millimeters". In accepted leaps, a 5 m limb
  went 8 mm into the ground when it circled once in a change, and 20 mm when it circled twice.

### What else was tried, with no bug found
- A separate model of the physics, the board and the overshoot, with a random search of its own, against
  1,200 leaps of the diver, the fox and the knife, and 1,500 of random figures. On frames, the verdicts and
  errors agreed, as did the random figures' bends in the sheet. Two leaps differed by a graze at takeoff.
  The model found one closer miss, by 0.7° in 792°, with three changes and no frames, as README.md allows.
- 4,800 more leaps built from a timing that lands, mostly at the edge of what the figure can do, with frames
  and without. All were accepted.
- Markup, control characters, quotes and long text in titles and names; repeated keys; empty, cut and doubled
  files; the ends of the numbers' ranges; flights of no length; one limb; and no spin.
- Input from a pipe, a linked folder, links among the outputs, saving over the leap's file, a full standard
  output, and two runs into one folder. Both pictures of four leaps were looked at in Chromium.
