# Reviews

## 2027-01-09, a second review, of f8f0c07
Two new bugs, both in the charted lift and the archive's size. Neither breaks the tolerance, the threshold or `heat`'s figures. The code is the same as in the first review (below), so its three bugs still stand.

`LIMITS` is `--tolerance 0.02 --threshold 29`, and m.csv is README.md's two weeks, with 36 sensors from 2 to 37 m:

    python3 test/mooring.py 20160 > m.csv

### What was tried
- The charted lift against known waves, in about 50 moorings: uneven strings, 1 to 42 sensors, shuffled rows and columns, cold water on top, sensors that fail or stick, and tolerances up to 1.
- About 2,500 random tables' charts, many with `--from` and `--to`, read back by their legend and compared with an exact model. Every sensor's color, hot mark and time label was right. Five had a pause drawn wrongly (see the end of "Bugs").
- About 9,500 tables of up to 4,000 rows that are hard to fit: square waves from -50 to 150, 7 places at tolerance 0, sensors 1 mm or 11 km apart, and up to 99% missing. None crashed or was refused, and every reading kept its limits.
- Those tables packed by builds of 0953d16, 16190d5, ad905fe and 1b44404. Today's program restores just what each of them does, and saves the same bytes as 1b44404.
- Standard input that's partly read, closed, non-blocking or a socket, and pipes that stall for 70 s. File names that are long or aren't UTF-8, a replaced file's permissions, a limit on file size, and packing on one core. All were right.

### Bugs
**1. One deep sensor makes the chart show waves of hundreds of meters.** This adds a sensor at 500 m, in steady water at 12 degrees:

    sed '1s/$/,500/;2,$s/$/,12.000/' m.csv > deep.csv

Pack it with `LIMITS`, and run `chart`.
- Right: a lift of a few meters, or none, or a warning. The chart calls it "How far waves lifted the profile", and the waves are those of m.csv, whose lift is from -5 to 3.5 m. README.md's limit about rows with "only part of the string" doesn't apply, since the new sensor is in every row.
- Seen: a lift from about -675 to 870 m, on a string that's 498 m long, with exit code 0 and no warning. The archive is 169,309 bytes, and m.csv's is 49,990.
- With the sensor at 300 m the lift is from -174 to 125 m, and at 200 m from -62 to 49 m. At 100 m it's sound.

**2. A sensor that has failed goes on spoiling every later profile.** This adds a sensor at 100 m that works for the first day, and then fails:

    sed '1s/$/,100/;2,1441s/$/,12.000/;1442,$s/$/,/' m.csv > day.csv

Pack it with `LIMITS`, and run `chart day.reef --from 2026-02-08T00:00Z`. That's the second week, which begins six days after the sensor's last reading.
- Right: about m.csv's lift for that week, from -5 to 3.4 m, since the week's readings are the very same. SPEC.md says that failed sensors "never shape the profile", as does rule 4 in NOTES.md. That's the lift if the sensor never works, and if it never fails the lift is from -4 to 6 m.
- Seen: a lift from -48 to 40 m, where the working sensors span 35 m. The archive is 87,415 bytes, against 49,999 if the sensor never works, and 83,001 if it never fails. A single reading in the first row is enough to give -24 to 30 m, and 87,786 bytes.
- README.md's limit about rows with "only part of the string" could be read as allowing this. If the owner reads it so, rule 4 needs that exception.

**The first review's bug 1 is wider than it says.** `--from` and `--to` can change what counts as a pause in any range, and in both directions. Both tables below have sensors at 2 and 9 m that always read 30.
- With times of 0, 60, … 5940 and then three more a day apart, the three days are blank in the whole chart. With `--from 5880`, which holds five moments, they're all painted as hot water.
- With times of 0, 600, … 599400 and then 300 more a second apart, the whole chart has no blank. With `--from 513000`, which is the last day, 931 of its 1,080 columns are blank, though the logger never paused.

### For the owner to decide
Each of these follows README.md or NOTES.md, but could hurt a user.
- **A date that's written as a number is taken for seconds, and `heat` is then far too low.** A day at 31 degrees, read every 10 minutes, has 24 `hot_hours`. With times like `202603010610` it has 0.4, in 24 spells, and with a spreadsheet's day numbers, like `46082.256944`, it has 0.0003. Nothing warns.
- **A table in Fahrenheit is accepted.** Reef water at 80 °F is within -50 to 150, so every reading counts as 51 degrees above a threshold of 29.
- **Warming is charted as waves.** Take still water from 2 to 37 m that cools by 0.02 degrees a meter, and all warms and cools by 0.5 degrees in a day. At a tolerance of 0.005, its lift is from -24 to 21 m. README.md's limits don't mention this.
- **`--missing 0` names `0.00` and `+0.0`, but not `-0.00`.** That cell comes back as a real reading of `0.00`.

## 2027-01-09, of dadd2d9
Three bugs, all small: two in the chart, and one in a close trial. None breaks the tolerance, the threshold, `--places` or `heat`'s figures.

Below, `LIMITS` is `--tolerance 0.02 --threshold 29`.

### What was tried
- 1,600 random tables through `pack`, `unpack`, `chart` and `heat`, against a fresh model in exact fractions (the charts only for being well formed). They had up to 12 places, tolerances from 0 to 150, thresholds at the ends of the range, ties, unsorted and repeated times, and sizes around a block's edge, with and without `--places`. Every answer matched, and every refusal was needed.
- Odd times, zones, headings and option values, a table or an archive given twice over, and the program piped into itself.
- Outputs that are links, hard links, pipes, devices or a full disk, a kill during a save, and an input that's replaced or emptied while it's read.
- Every cut and every flipped bit of a rounded archive, which were all refused. With the checksum forged to match, no command crashed.
- 100,000 sensors, and 3 million shuffled rows. No command took 4 s, though the wide chart took 1.8 GB.

### Bugs
**1. A chart of just an outage fills it with water that nobody measured.** These readings are a minute apart, with a pause of 30 days:

    time,2m,9m
    0,30,30
    60,30,30
    120,30,30
    2592000,30,30
    2592060,30,30

Pack it with `LIMITS`, and run `chart a.reef --from 120 --to 2592000`. It happens whenever the range holds just the moment on each side of a pause.
- Right: the pause is blank. NOTES.md says "The chart leaves a pause of more than three usual intervals blank", and it is blank without `--from` and `--to`. `heat` gives that range one hot minute.
- Seen: all 1,080 columns are orange from top to bottom, as 30 days of water above the threshold. It exits with 0, and the only hints are the caption's "2 moments" and the two lone marks in the strip.

**2. A dead sensor beyond the only working depth takes over the chart.**

    time,5m,5.5m
    0,30,
    60,30,

Pack it with `LIMITS`, and run `chart`.
- Right: no gray. NOTES.md says that the chart "reaches from the top to the bottom sensor that ever works, so a dead one beyond those isn't shown". That's what happens with the dead one at 4.5m or 6.5m.
- Seen: 75% of the layers are gray, for "failed". With the dead sensor at 5.1m it's 95%, and at 6m it's 50%.

**3. Adding a dead sensor can change the other readings, and whether there's a profile.**

    python3 test/mooring.py 26 12 > a.csv
    sed '1s/$/,20/;2,$s/$/,/' a.csv > b.csv

b.csv is a.csv with an empty column at 20 m. Pack each with `LIMITS`, and run `info` and `unpack`.
- Right: the same profiles and readings. README.md says that "adding a dead sensor changes no other reading and no lift", and SPEC.md that failed sensors never shape the profile.
- Seen: a.csv gets `profiles 0` and b.csv gets `profiles 1`, so only one has a lift, and 298 of the 312 restored readings differ. It was the only such case in about 270 pairs. If the owner doesn't mind this, README.md's sentence is what has to change.

### For the owner to decide
Each of these follows README.md or NOTES.md, but could hurt a user.
- **Packing a restored table again adds to its error, and nothing says so.** That's the only way to give an old archive `--places`. On the README's two weeks, `unpack a.reef | pack - -o a.reef --force LIMITS --places 2` left readings up to 0.035 from the logger's, while `info` says 0.02, and `heat`'s bounds go by that.
- **That same pipe can lose the archive.** If it stops at the end of a line, as with `head -n 100` in the middle, 20,160 moments are replaced by 99, with exit code 0 and no warning.
- **Two runs that save to one new name can both succeed without `--force`.** Started together, both exited with 0 in 92 of 100 tries, and one archive was lost each time.
- **Working loggers that don't share rows are charted as failed, or hardly at all.** Take a day of two loggers that each read every 10 minutes. If they're 5 minutes apart, 87% of the chart is gray, and if they're 1 second apart, 87% is blank. README.md's limits mention only the lift.
- **A logger that changed its interval loses most of its heat, and of its chart.** After 10 minutes of readings each second, a day at 31 degrees that's read every 10 minutes has 0.04 `hot_hours`, and 86% of its chart is blank. `heat` has `--interval` for this, but `chart` has nothing.
- **A sensor with one or two readings has no sensible interval.** Two hot readings 180 days apart give 8,640 `hot_hours` in one spell, and a single one gives none.
- **A spreadsheet's noise counts as heat.** At a threshold of 29 with `--places 2`, one cell of 29.000000000003 gets the whole table refused below a tolerance of 0.01, and then comes back as 29.01. The ticket's tables have such digits, so this bears on the open question in NOTES.md.
- **A small archive can take much memory.** A million blank rows of 48 sensors pack to 4 KB, and `info` takes 250 MB to open them.
