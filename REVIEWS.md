# Reviews

## 2027-01-09, after the overshoot (28c72d8)

### Bug: on frames, a dive of four changes that can be landed is called a miss

Take examples/diver.json, and replace or add these fields:

```json
"frame_rate": 48,
"takeoff": {"pose": "reach", "height": 10, "forward": 1.1, "up": 4.8, "angle": 15, "spin": 345},
"changes": [{"pose": "tuck", "seconds": 0.2}, {"pose": "entry", "seconds": 0.25},
            {"pose": "tuck", "seconds": 0.15}, {"pose": "entry", "seconds": 0.15}],
"landing": {"half_turns": 7, "angle": 174, "tolerance": 1, "surface": "water"}
```

- **It did:** `MISS: 7 of 7 half turns, landing error -2.91°`, "This is the closest attempt", and exit 1.
- **The right answer** is `ACCEPTED`. Starting the changes on frames 40, 50, 66 and 86 lands at +0.03°.
  The program accepts the dive itself, at +0.03°, if the takeoff has `"hold": 20`, which only takes
  timings away. NOTES.md's rule 8 says that a miss is the closest of all the timings that the file allows.
- **README.md's limit doesn't cover it.** That excuses "a timing whose neighbors, a frame away, all do much
  worse". Here the neighbors land too: in my model, a first hold that's a frame shorter or longer gives
  -0.71° or -0.21°, and over 1,000 timings are accepted.
- **It also changes the spin needlessly.** With `"spin_leeway": 5`, it says "The spin was made 1°/s faster",
  though the file's own spin lands.
- **It happens at the default tolerance too.** Use a `frame_rate` of 60, a `height` of 27, a `spin` of 290,
  `seconds` of 0.25, 0.25, 0.15 and 0.2, and a `tolerance` of 5. That's a miss by +5.26°, but with
  `"hold": 59` on the takeoff it's accepted at +0.02°.

Of about 9,500 leaps on frames with three to six changes, each built from a timing that lands, 27 were
called misses. All 27 had four or five changes, at 25 to 60 frames a second.

### Known gaps that could hurt, for the owner to decide
- **An old sheet outlives its leap.** Save an accepted leap on frames, and then a miss with no frame rate in
  the same folder. The pictures say `MISS`, and `frames.csv` still has the old leap, marked `ACCEPTED`.
  Nothing warns of it, and only NOTES.md mentions it. A run that exits with 3 can leave the same mix.
- **A limit cuts an overshoot short, and nothing says so** (NOTES.md's open question). With 50 on the example
  diver's tuck, her shins swing to 150° and not 210°, and her thighs to -130° and not -166.5°.
- **A quick overshoot is judged, but isn't in the sheet.** At 24 frames a second, a two-frame change from 0°
  to 100° with an overshoot of 30 has no row above 100°. A figure keyed from the sheet never overshoots.
- **A miss with a wide leeway and no frames takes minutes, and prints nothing meanwhile.** The example diver
  with a `spin` of -185, `forward` 0.5, `angle` 0, overshoots of 10 and a leeway of 100, asked for 7 half
  turns to 180°, took 73 s on four cores (244 s of CPU). At 24 frames a second it took 0.5 s.
- **An unseen graze grows with the limb,** past README.md's "few millimeters". In accepted leaps, a 5 m limb
  went 8 mm into the ground when it circled once in a change, and 20 mm when it circled twice.

### What else was tried, with no bug found
- A separate model of the physics, the board and the overshoot, with a random search of its own, against
  1,200 leaps of the diver, the fox and the knife, and 1,500 of random figures. On frames, the verdicts and
  errors agreed, as did the random figures' bends in the sheet. Two leaps differed by a graze at takeoff.
  The model found one closer miss, by 0.7° in 792°, with three changes and no frames, as README.md allows.
- 4,800 more leaps built from a timing that lands, mostly at the edge of what the figure can do, with frames
  and without. All were accepted.
- Markup, control characters, quotes and long text in titles and names; repeated keys; empty, cut and doubled
  files; the ends of the numbers' ranges; flights of no length; one limb; and no spin.
- Input from a pipe, a linked folder, links among the outputs, saving over the leap's file, a full standard
  output, and two runs into one folder. Both pictures of four leaps were looked at in Chromium.

## 2027-01-09, a second look (ece7c82)

**No new bug.** The code hasn't changed since the review above, so its bug and its gaps still stand.

### More known gaps that could hurt, for the owner to decide
Each starts from examples/diver.json.
- **A dive that falls from the board ends at takeoff.** With a `height` of 10 and an `up` of 0 to 0.4, the spin
  presses her toe into the board. The report has "hits the board" at 0.000 s and an error of -517°, and doesn't
  say that more `up` would help. It's accepted with an `up` of 0.42, or with `"board": false`.
- **A miss with a wide leeway can take minutes on frames too.** Use a `height` of 10, `forward` 0, a leeway of
  100, four changes of 0.2 s (tuck, entry, tuck, entry), and 7 half turns. At 60 frames a second that took
  120 s on four cores (402 s of CPU), and printed nothing meanwhile. At 24 it took 6 s.
- **A high dive's strip is hard to read,** well before NOTES.md's "hundreds of times its own height". With a
  `height` of 27 and 7 half turns, the mark for the center of mass covers most of each tucked pose. It covers
  most of the example fox from that height too.
- **A limb's name can repeat a column of the sheet.** Rename `thighs` to `angle`, and give a frame rate. The
  header then has `angle` twice, so a script that reads columns by name may take her thighs for her trunk.

### What was tried
- About 30,000 requests, each compared with 3,000 or more random timings of its leap. The program's own flight
  code flew those, so this tried the search and not the physics. They had one to five changes, close passes of
  the board, spins up to 5,000°/s, holds, up to 240 frames a second, and targets in and out of reach. With one
  or two changes, the search never lost. It lost twice with more, in ways that README.md's Limits warn of:
  - With three changes at 60 frames a second, it missed by -0.11° at a tolerance of 0.1, though 0.00° can be had.
  - With four changes and no frames, its closest hit of the board was 43° off, and -0.02° on 240 frames a second.
- 3,300 leaps with frames and without. Frames never landed one that was a miss without them.
- 6,700 leaps of random figures, from millimeters to tens of meters. None panicked or drew a NaN, and the
  slowest took 34 s.
- 2,000 leaps mirrored, and at 1/16 and 4 times the size, and 400 with a leeway against each spin run by itself.
  The mirror and the leeway always agreed. Size changed 52, mostly in a tie or in whether a toe that presses the
  board at takeoff is noticed. Five misses ended elsewhere, which I took for unseen grazes but didn't trace.
- Five animations stepped through in Chromium, at `--slow` 0.01 to 1000. The trunk was within 0.1° and 0.1 pixel
  of the sheet. I also looked at strips of backward, armstand, ledge and cut-short leaps.
- Numbers written in odd ways, nulls, a byte-order mark, characters that XML forbids, bad values of `--slow`, and
  paths that are empty or aren't UTF-8.
