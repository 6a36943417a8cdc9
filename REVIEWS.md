# Reviews

## 2027-01-09, of dadd2d9
Three bugs, all small: two in the chart, and one in a close trial. None breaks the tolerance, the threshold, `--places` or `heat`'s figures.

Below, `LIMITS` is `--tolerance 0.02 --threshold 29`.

### What was tried
- 1,600 random tables through `pack`, `unpack`, `chart` and `heat`, against a fresh model in exact fractions (the charts only for being well formed). They had up to 12 places, tolerances from 0 to 150, thresholds at the ends of the range, ties, unsorted and repeated times, and sizes around a block's edge, with and without `--places`. Every answer matched, and every refusal was needed.
- Odd times, zones, headings and option values, a table or an archive given twice over, and the program piped into itself.
- Outputs that are links, hard links, pipes, devices or a full disk, a kill during a save, and an input that's replaced or emptied while it's read.
- Every cut and every flipped bit of a rounded archive, which were all refused. With the checksum forged to match, no command crashed.
- 100,000 sensors, and 3 million shuffled rows. No command took 4 s, though the wide chart took 1.8 GB.

### Bugs
**1. A chart of just an outage fills it with water that nobody measured.** These readings are a minute apart, with a pause of 30 days:

    time,2m,9m
    0,30,30
    60,30,30
    120,30,30
    2592000,30,30
    2592060,30,30

Pack it with `LIMITS`, and run `chart a.reef --from 120 --to 2592000`. It happens whenever the range holds just the moment on each side of a pause.
- Right: the pause is blank. NOTES.md says "The chart leaves a pause of more than three usual intervals blank", and it is blank without `--from` and `--to`. `heat` gives that range one hot minute.
- Seen: all 1,080 columns are orange from top to bottom, as 30 days of water above the threshold. It exits with 0, and the only hints are the caption's "2 moments" and the two lone marks in the strip.

**2. A dead sensor beyond the only working depth takes over the chart.**

    time,5m,5.5m
    0,30,
    60,30,

Pack it with `LIMITS`, and run `chart`.
- Right: no gray. NOTES.md says that the chart "reaches from the top to the bottom sensor that ever works, so a dead one beyond those isn't shown". That's what happens with the dead one at 4.5m or 6.5m.
- Seen: 75% of the layers are gray, for "failed". With the dead sensor at 5.1m it's 95%, and at 6m it's 50%.

**3. Adding a dead sensor can change the other readings, and whether there's a profile.**

    python3 test/mooring.py 26 12 > a.csv
    sed '1s/$/,20/;2,$s/$/,/' a.csv > b.csv

b.csv is a.csv with an empty column at 20 m. Pack each with `LIMITS`, and run `info` and `unpack`.
- Right: the same profiles and readings. README.md says that "adding a dead sensor changes no other reading and no lift", and SPEC.md that failed sensors never shape the profile.
- Seen: a.csv gets `profiles 0` and b.csv gets `profiles 1`, so only one has a lift, and 298 of the 312 restored readings differ. It was the only such case in about 270 pairs. If the owner doesn't mind this, README.md's sentence is what has to change.

### For the owner to decide
Each of these follows README.md or NOTES.md, but could hurt a user.
- **Packing a restored table again adds to its error, and nothing says so.** That's the only way to give an old archive `--places`. On the README's two weeks, `unpack a.reef | pack - -o a.reef --force LIMITS --places 2` left readings up to 0.035 from the logger's, while `info` says 0.02, and `heat`'s bounds go by that.
- **That same pipe can lose the archive.** If it stops at the end of a line, as with `head -n 100` in the middle, 20,160 moments are replaced by 99, with exit code 0 and no warning.
- **Two runs that save to one new name can both succeed without `--force`.** Started together, both exited with 0 in 92 of 100 tries, and one archive was lost each time.
- **Working loggers that don't share rows are charted as failed, or hardly at all.** Take a day of two loggers that each read every 10 minutes. If they're 5 minutes apart, 87% of the chart is gray, and if they're 1 second apart, 87% is blank. README.md's limits mention only the lift.
- **A logger that changed its interval loses most of its heat, and of its chart.** After 10 minutes of readings each second, a day at 31 degrees that's read every 10 minutes has 0.04 `hot_hours`, and 86% of its chart is blank. `heat` has `--interval` for this, but `chart` has nothing.
- **A sensor with one or two readings has no sensible interval.** Two hot readings 180 days apart give 8,640 `hot_hours` in one spell, and a single one gives none.
- **A spreadsheet's noise counts as heat.** At a threshold of 29 with `--places 2`, one cell of 29.000000000003 gets the whole table refused below a tolerance of 0.01, and then comes back as 29.01. The ticket's tables have such digits, so this bears on the open question in NOTES.md.
- **A small archive can take much memory.** A million blank rows of 48 sensors pack to 4 KB, and `info` takes 250 MB to open them.
